// Makes the same random calls on a Machine and on the plain one, and panics if any answer differs.
import pagelend { Buffer, Costs, Machine, Method, Process, Refusal, Routes, page_size }
import random
import ./plain { Plain, Request }

pub data Trial {
  seed: u64,
  steps: Size,
  pages: Size,
  sizes: List<Int>,  // Of the buffers to allocate.
  routes: Routes = Routes {},
}

data Held { process: Int, buffer: Buffer }

type Twins {
  fast: Machine,
  plain: Plain,
  processes: List<Process> = [],  // The plain machine names each by its position here.
  alive: List<Int> = [],
  held: List<Held> = [],
  once_held: List<Held> = [],
  noise: List<u8>,
  rng: random.Rng,
}

fn agree<T: Equal + Owned + Copy>(
  what: Str,
  fast: fn() -> T fails Refusal,
  plain: fn() -> T fails Refusal,
) -> T? {
  answer = outcome(fast)
  if answer != outcome(plain) { panic("the machines disagree on {what}") }
  answer.0
}

fn outcome<T: Owned>(call: fn() -> T fails Refusal) -> (T?, Refusal?) {
  answer = call() catch refusal { return (none, refusal) }
  (answer, none)
}

fn Twins.pick<T: Copy>(edit self, choices: [T]) -> T { choices[@rng.below(choices.size)] }

// Most parts are ones that come up again, and a few run past the buffer's end.
fn Twins.pick_part(edit self, buffer: Buffer) -> Buffer {
  anywhere = @rng.below(buffer.size)
  start = @pick([0, 0, 1, 4095, 4096, buffer.size / 2, anywhere].filter(at => at < buffer.size))
  left = buffer.size - start
  any_size = @rng.below(left + 2)
  size = @pick([min(left, 64), min(left, 8192), left / 2, left, left, any_size, left + 100])
  Buffer { address: buffer.address + start, size }
}

fn Twins.spawn(edit self) {
  @processes.push(@fast.spawn())
  @alive.push(@plain.spawn())
}

fn Twins.exit(edit self, process: Int) {
  _ = agree(
    "exit",
    () => {
      @fast.exit(@processes[process])
      true
    },
    () => {
      @plain.exit(process)
      true
    },
  )
  @held.retain(held => held.process != process)
  @alive.retain(other => other != process)
  if @alive.size < 3 { @spawn() }
}

fn Twins.hold(edit self, held: Held) {
  @held.push(held)
  @once_held.push(held)
}

fn Twins.allocate(edit self, process: Int, size: Int) {
  buffer = agree(
    "allocate",
    () => @fast.allocate(@processes[process], size),
    () => @plain.allocate(process, size),
  ) else return

  @hold(Held { process, buffer })
  if @rng.below(2) == 0 { @write(process, buffer) }
}

fn Twins.write(edit self, process: Int, part: Buffer) {
  contents = @noise[@rng.below(256)..][..part.size]
  _ = agree(
    "write",
    () => {
      @fast.write(@processes[process], part.address, contents)
      true
    },
    () => {
      @plain.write(process, part.address, contents)
      true
    },
  )
}

fn Twins.read(self, process: Int, part: Buffer) {
  expected = outcome(() => @plain.scan(process, part))
  var pieces = List<List<u8>>()
  scanned = outcome(() => {
    @fast.scan(@processes[process], part, piece => pieces.push(copy piece))
    pieces.take()
  })

  if scanned != expected { panic("the machines disagree on scan") }
  (contents, refusal) = outcome(() => @fast.read(@processes[process], part))
  if contents != expected.0.map(all => all.flatten()) or refusal != expected.1 {
    panic("the machines disagree on read")
  }
}

fn Twins.read_with_margins(self, held: Held) {
  before = held.buffer.address % page_size
  size = (before + held.buffer.size).round_up(page_size)
  @read(held.process, Buffer { address: held.buffer.address - before, size })
}

fn Twins.send(edit self, held: Held, is_gift: Bool) {
  request = Request {
    is_gift,
    from: held.process,
    to: if @rng.below(30) == 0 { @rng.below(@processes.size) } else { @pick(copy @alive) },
    buffer: if @rng.below(2) == 0 { held.buffer } else { @pick_part(held.buffer) },
    only: @pick<Method?>([none, none, none, none, :copying, :remapping]),
  }

  (from, to) = (@processes[request.from], @processes[request.to])
  sent = agree(
    "a transfer",
    () => {
      if is_gift { return @fast.give(from, to, request.buffer, request.only) }
      @fast.lend(from, to, request.buffer, request.only)
    },
    () => @plain.send(request),
  ) else return

  if is_gift and request.buffer == held.buffer { @held.retain(other => other != held) }
  received = Held { process: request.to, buffer: sent.buffer }
  @hold(received)
  @read_with_margins(received)
}

fn Twins.release(edit self, held: Held) {
  @read_with_margins(held)
  _ = agree(
    "release",
    () => {
      @fast.release(@processes[held.process], held.buffer)
      true
    },
    () => {
      @plain.release(held.process, held.buffer)
      true
    },
  )

  @held.retain(other => other != held)
}

fn Twins.change_costs(edit self) {
  costs = Costs {
    copied_byte: @pick<u32>([0, 1, 1]),
    page_edit: @pick<u32>([0, 1000, 4096, 10_000]),
    remap: @pick<u32>([0, 4096, 10_000, 30_000]),
  }

  @fast.costs = @pick([costs, Costs {}])
  @plain.costs = @fast.costs
}

fn Twins.step(edit self, sizes: [Int]) {
  if @held.is_empty() { return @allocate(@pick(copy @alive), @pick(sizes)) }

  // Now and then a call names a buffer that's gone, or a process that has exited.
  held = if @rng.below(20) == 0 { @pick(copy @once_held) } else { @pick(copy @held) }
  match @rng.below(100) {
    0..=13 => @allocate(held.process, @pick(sizes))
    14..=27 => @write(held.process, @pick_part(held.buffer))
    28..=32 => @read(held.process, @pick_part(held.buffer))
    33..=50 => @send(held, false)
    51..=61 => @send(held, true)
    62..=95 => @release(held)
    96..=98 => @change_costs()
    else => @exit(held.process)
  }
}

pub fn compare(trial: Trial) {
  largest = trial.sizes.max() else panic("a trial has some sizes")
  var twins = Twins {
    fast: Machine.new(trial.pages, routes: trial.routes),
    plain: Plain.new(trial.pages, trial.routes),
    noise: List.filled_by(largest + 512, i => u8(1 + i % 251)),
    rng: random.new(trial.seed),
  }

  for _ in 0..3 { twins.spawn() }
  for _ in 0..trial.steps {
    twins.step(trial.sizes)
    if twins.fast.work != twins.plain.work { panic("the machines disagree on their work") }
    if twins.fast.free_pages() != twins.plain.free_pages() {
      panic("the machines disagree on their free pages")
    }
  }
}
