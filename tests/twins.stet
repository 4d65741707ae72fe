// Makes the same random calls on a Machine and on the plain one, and panics if any answer differs.
part twin_feeds

import pagelend { Buffer, Costs, Feed, Machine, Method, Order, Process, Refusal, Routes, page_size }
import random
import ./plain { Plain, Request }

pub data Trial {
  seed: u64,
  steps: Size,
  pages: Size,
  sizes: List<Int>,  // Of the buffers to allocate.
  routes: Routes = Routes {},
  has_feeds: Bool = false,
}

data Held { process: Int, buffer: Buffer }

type Twins {
  fast: Machine,
  plain: Plain,
  processes: List<Process> = [],  // The plain machine names each by its position here.
  feeds: List<Opened> = [],       // It names these in the same way.
  alive: List<Int> = [],
  held: List<Held> = [],
  once_held: List<Held> = [],
  noise: List<u8>,
  rng: random.Rng,
}

// Makes a call on both machines, and returns their answer unless they refused it.
fn agree<T: Equal + Owned + Copy>(
  what: Str,
  fast: fn() -> T fails Refusal,
  plain: fn() -> T fails Refusal,
) -> T? {
  answer = outcome(fast)
  if answer != outcome(plain) { panic("the machines disagree on {what}") }
  answer.0
}

// The same, for a call that has no answer but a refusal.
fn end_alike(what: Str, fast: fn() fails Refusal, plain: fn() fails Refusal) {
  _ = agree(
    what,
    () => {
      fast()
      true
    },
    () => {
      plain()
      true
    },
  )
}

fn outcome<T: Owned>(call: fn() -> T fails Refusal) -> (T?, Refusal?) {
  answer = call() catch refusal { return (none, refusal) }
  (answer, none)
}

fn Twins.pick<T: Copy>(edit self, choices: [T]) -> T { choices[@rng.below(choices.size)] }

// Most parts are ones that come up again, and a few run past the buffer's end.
fn Twins.pick_part(edit self, buffer: Buffer) -> Buffer {
  anywhere = @rng.below(buffer.size)
  start = @pick([0, 0, 1, 4095, 4096, buffer.size / 2, anywhere].filter(at => at < buffer.size))
  left = buffer.size - start
  any_size = @rng.below(left + 2)
  size = @pick([min(left, 64), min(left, 8192), left / 2, left, left, any_size, left + 100])
  Buffer { address: buffer.address + start, size }
}

fn Twins.spawn(edit self) {
  @processes.push(@fast.spawn())
  @alive.push(@plain.spawn())
}

fn Twins.exit(edit self, process: Int) {
  end_alike("exit", () => @fast.exit(@processes[process]), () => @plain.exit(process))
  @held.retain(held => held.process != process)
  @alive.retain(other => other != process)
  if @alive.size < 3 { @spawn() }
}

fn Twins.hold(edit self, held: Held) {
  @held.push(held)
  @once_held.push(held)
}

fn Twins.allocate(edit self, process: Int, size: Int) -> Buffer? {
  agree(
    "allocate",
    () => @fast.allocate(@processes[process], size),
    () => @plain.allocate(process, size),
  )
}

fn Twins.allocate_anything(edit self, process: Int, sizes: [Int]) {
  buffer = @allocate(process, @pick(sizes)) else return
  @hold(Held { process, buffer })
  if @rng.below(2) == 0 { @write(process, buffer) }
}

fn Twins.write(edit self, process: Int, part: Buffer) {
  contents = @noise[@rng.below(256)..][..part.size]
  end_alike(
    "write",
    () => @fast.write(@processes[process], part.address, contents),
    () => @plain.write(process, part.address, contents),
  )
}

fn Twins.read(self, process: Int, part: Buffer) {
  expected = outcome(() => @plain.scan(process, part))
  var pieces = List<List<u8>>()
  scanned = outcome(() => {
    @fast.scan(@processes[process], part, piece => pieces.push(copy piece))
    pieces.take()
  })

  if scanned != expected { panic("the machines disagree on scan") }
  (contents, refusal) = outcome(() => @fast.read(@processes[process], part))
  if contents != expected.0.map(all => all.flatten()) or refusal != expected.1 {
    panic("the machines disagree on read")
  }
}

fn Twins.read_with_margins(self, held: Held) {
  before = held.buffer.address % page_size
  size = (before + held.buffer.size).round_up(page_size)
  @read(held.process, Buffer { address: held.buffer.address - before, size })
}

fn Twins.send_anything(edit self, held: Held, is_gift: Bool) {
  request = Request {
    is_gift,
    from: held.process,
    to: if @rng.below(30) == 0 { @rng.below(@processes.size) } else { @pick(copy @alive) },
    buffer: if @rng.below(2) == 0 { held.buffer } else { @pick_part(held.buffer) },
    only: @pick<Method?>([none, none, none, none, :copying, :remapping]),
  }

  received = @send(request) else return
  if is_gift and request.buffer == held.buffer { @held.retain(other => other != held) }
  @hold(received)
  @read_with_margins(received)
}

fn Twins.send(edit self, request: Request) -> Held? {
  (from, to) = (@processes[request.from], @processes[request.to])
  sent = try agree(
    "a transfer",
    () => {
      if request.is_gift { return @fast.give(from, to, request.buffer, request.only) }
      @fast.lend(from, to, request.buffer, request.only)
    },
    () => @plain.send(request),
  )

  Held { process: request.to, buffer: sent.buffer }
}

fn Twins.release(edit self, held: Held) {
  end_alike(
    "release",
    () => @fast.release(@processes[held.process], held.buffer),
    () => @plain.release(held.process, held.buffer),
  )

  @held.retain(other => other != held)
}

fn Twins.change_costs(edit self) {
  costs = Costs {
    copied_byte: @pick<u32>([0, 1, 1]),
    page_edit: @pick<u32>([0, 1000, 4096, 10_000]),
    remap: @pick<u32>([0, 4096, 10_000, 30_000]),
  }

  @fast.costs = @pick([costs, Costs {}])
  @plain.costs = @fast.costs
}

fn Twins.step(edit self, sizes: [Int]) {
  if @held.is_empty() { return @allocate_anything(@pick(copy @alive), sizes) }

  // Now and then a call names a buffer that's gone, or a process that has exited.
  held = if @rng.below(20) == 0 { @pick(copy @once_held) } else { @pick(copy @held) }
  match @rng.below(100) {
    0..=13 => @allocate_anything(held.process, sizes)
    14..=27 => @write(held.process, @pick_part(held.buffer))
    28..=32 => @read(held.process, @pick_part(held.buffer))
    33..=50 => @send_anything(held, false)
    51..=61 => @send_anything(held, true)
    62..=95 => {
      @read_with_margins(held)
      @release(held)
    }
    96..=98 => @change_costs()
    else => @exit(held.process)
  }
}

fn Twins.new(trial: Trial) -> Twins {
  largest = trial.sizes.max() else panic("a trial has some sizes")
  var twins = Twins {
    fast: Machine.new(trial.pages, routes: trial.routes),
    plain: Plain.new(trial.pages, trial.routes),
    noise: List.filled_by(largest + 512, i => u8(1 + i % 251)),
    rng: random.new(trial.seed),
  }

  for _ in 0..3 { twins.spawn() }
  twins
}

fn Twins.compare_totals(self) {
  if @fast.work != @plain.work { panic("the machines disagree on their work") }
  if @fast.free_pages() != @plain.free_pages() {
    panic("the machines disagree on their free pages")
  }

  for feed in max(0, @feeds.size - 3)..@feeds.size { @compare_counts(feed) }
}

pub fn compare(trial: Trial) {
  var twins = Twins.new(trial)
  for _ in 0..trial.steps {
    if trial.has_feeds and twins.rng.below(3) > 0 {
      twins.step_a_feed(trial.sizes)
    } else {
      twins.step(trial.sizes)
    }

    twins.compare_totals()
  }
}

fn Twins.must_allocate(edit self, process: Int, size: Int) -> Buffer {
  @allocate(process, size) else panic("the session fits in memory")
}

fn Twins.must_send(edit self, is_gift: Bool, from: Int, to: Int, buffer: Buffer) -> Held {
  @send(Request { is_gift, from, to, buffer, only: none })
    else panic("the session's transfers succeed")
}

fn Twins.consume(edit self, held: Held, touched: Size) {
  @read(held.process, start_of(held.buffer, touched))
  @release(held)
}

fn start_of(buffer: Buffer, size: Size) -> Buffer { buffer.part(0, min(buffer.size, size)) }

// Plays the session of bench/session.stet, and writes and reads only the start of each buffer.
pub fn compare_session(ticks: Size, touched: Size) {
  var twins = Twins.new(Trial { seed: 1, steps: ticks, pages: 65_536, sizes: [touched] })
  twins.spawn()
  (capture, recorder, writer) = (0, 1, 2)
  screens = List.filled_by(8, _ => twins.must_allocate(capture, 12_441_600))
  cameras = twins.must_allocate(capture, 64 + 8 * 3_110_400)
  sounds = twins.must_allocate(capture, 8 * 6400)
  var due = List.filled(8, List<Held>())
  for tick in 0..ticks {
    if tick > 0 and tick % 600 == 0 {
      twins.spawn()
      twins.exit(twins.processes.size - 2)
    }

    preview = twins.processes.size - 1
    slot = tick % 8
    buffers = [
      screens[slot],
      cameras.part(64 + slot * 3_110_400, 3_110_400),
      sounds.part(slot * 6400, 6400),
    ]
    for buffer in buffers { twins.write(capture, start_of(buffer, touched)) }
    for frame in buffers[..2] {
      twins.consume(twins.must_send(false, capture, preview, frame), touched)
    }

    for buffer in buffers {
      due[(tick + twins.rng.below(7)) % 8].push(twins.must_send(false, capture, recorder, buffer))
    }

    for loan in due[slot].take() { twins.consume(loan, touched) }
    size = if tick % 120 == 0 { 1_000_000 } else { 20_000 + twins.rng.below(180_001) }
    packet = twins.must_allocate(recorder, size)
    twins.write(recorder, start_of(packet, touched))
    twins.consume(twins.must_send(true, recorder, writer, packet), touched)
    twins.compare_totals()
  }
}
