// Runs random calls on a Machine and on a plain model, in which each process has a private copy of
// whatever it receives, and there are no page tables.
import pagelend { Buffer, Costs, Machine, Method, Process, Refusal, Routes, Transfer }
import random
import ./helpers { pattern, with_margins, zeros }

// A buffer that some process has, or once had.
data Held {
  process: Process,
  buffer: Buffer,
  contents: List<u8>,  // All of the pages that the buffer touches.
  own_pages: Int,
  holes: List<Buffer> = [],
  loan: Loan? = none,
  is_released: Bool = false,
}

data Loan { lender: Int, bytes: Buffer }

data World {
  machine: Machine,
  pages: Int,
  processes: List<Process>,
  held: List<Held> = [],
  rng: random.Rng,
}

fn overlap(a: Buffer, b: Buffer) -> Bool {
  a.address < b.address + b.size and b.address < a.address + a.size
}

fn pages_of(buffer: Buffer) -> List<Buffer> {
  all = with_margins(buffer)
  List.filled_by(all.size / 4096, page => all.part(page * 4096, 4096))
}

fn whole_pages_of(buffer: Buffer) -> List<Buffer> {
  pages_of(buffer)
    .filter(page => buffer.address <= page.address <= buffer.address + buffer.size - 4096)
}

fn Held.bytes(self, part: Buffer) -> edit [u8] {
  start = part.address - with_margins(@buffer).address
  @contents[start..start + part.size]
}

fn Held.has_hole_in(self, part: Buffer) -> Bool { @holes.any(hole => overlap(hole, part)) }

// A buffer is in use until its holder, and everyone who borrowed from it, has released it.
fn World.in_use(self) -> List<Bool> {
  var in_use = @held.map(held => not held.is_released)
  for index, held in reverse @held {
    if in_use[index] and held.loan is some(loan) { in_use[loan.lender] = true }
  }

  in_use
}

fn World.free_pages(self) -> Int {
  var free = @pages
  for index, is_in_use in @in_use() {
    if is_in_use { free -= @held[index].own_pages }
  }

  free
}

// Why some bytes can't be written or given, if they can't.
fn World.refusal_to_change(self, index: Int, part: Buffer) -> Refusal? {
  if @held[index].has_hole_in(part) { return :unmapped }
  if @held[index].loan is not none { return :borrowed }
  for other, is_in_use in @in_use() {
    loan = @held[other].loan else continue
    if is_in_use and loan.lender == index and overlap(loan.bytes, part) { return :lent }
  }

  none
}

fn World.pick<T: Copy>(edit self, choices: [T]) -> T { choices[@rng.below(choices.size)] }

// Few offsets are used, so that parts often meet, overlap and repeat.
fn World.pick_part(edit self, buffer: Buffer) -> Buffer {
  start = @pick([0, 0, 1, 4095, 4096, 8192].filter(offset => offset < buffer.size))
  end = @pick(
    [1, 4096, 4097, 8192, 16_385, buffer.size].filter(offset => start < offset <= buffer.size)
  )
  buffer.part(start, end - start)
}

fn World.allocate(edit self) {
  process = @pick(copy @processes)
  size = @pick([100, 4096, 12_288, 12_000, 24_576, 24_000])
  own_pages = size.ceil_div(4096)
  if own_pages > @free_pages() {
    expect @machine.allocate(process, size) fails :out_of_memory
    return
  }

  buffer = @machine.allocate(process, size)
  expect buffer.size == size
    and @machine.read(process, with_margins(buffer)) == zeros(own_pages * 4096)
  contents = pattern(own_pages * 4096, @held.size)
  @machine.write(process, buffer.address, contents)
  @held.push(Held { process, buffer, contents, own_pages })
}

fn World.write(edit self, index: Int) {
  process = @held[index].process
  part = @pick_part(with_margins(@held[index].buffer))
  contents = List.filled(part.size, u8(@rng.below(256)))
  refusal = refusal_of(() => @machine.write(process, part.address, contents))
  expect refusal == @refusal_to_change(index, part)
  if refusal is none { @held[index].bytes(part).copy_from(contents) }
}

fn refusal_of(call: fn() fails Refusal) -> Refusal? {
  call() catch refusal { return refusal }
  none
}

data Request { is_gift: Bool, from: Process, to: Process, part: Buffer }

fn Request.send(self, edit machine: Machine, only: Method?) -> Transfer {
  if @is_gift {
    machine.give(@from, @to, @part, only)
  } else {
    machine.lend(@from, @to, @part, only)
  }
}

fn pages_needed(part: Buffer, method: Method) -> Int {
  pages_of(part).size - if method == :remapping { whole_pages_of(part).size } else { 0 }
}

// Tries a method on a copy of the machine, and prices the work that it really did.
fn World.real_cost(self, request: Request, method: Method) -> Int {
  var trial = copy @machine
  work = request.send(edit trial, method).work
  costs = @machine.costs
  work.copied_bytes * costs.copied_byte
    + work.zeroed_bytes * costs.zeroed_byte
    + work.page_edits * costs.page_edit
    + work.directory_edits * costs.directory_edit
    + work.remaps * costs.remap
}

fn World.transfer(edit self, index: Int, is_gift: Bool) {
  source = copy @held[index]
  part = if @rng.below(2) == 0 { source.buffer } else { @pick_part(source.buffer) }
  request = Request { is_gift, from: source.process, to: @pick(copy @processes), part }
  only = @pick<Method?>([none, none, none, :copying, :remapping])
  has_whole_page = not whole_pages_of(part).is_empty()
  permitted = Method.all.filter(method => {
    (only is none or only == method)
      and (method == :copying or has_whole_page)
      and pages_needed(part, method) <= @free_pages()
  })

  refusal: Refusal? = if source.has_hole_in(part) {
    :unmapped
  } else if is_gift and @refusal_to_change(index, part) is some(reason) {
    reason
  } else if only == :remapping and not has_whole_page {
    :no_whole_page
  } else if permitted.is_empty() {
    :out_of_memory
  } else {
    none
  }

  before = @machine.work
  if refusal is not none {
    expect refusal_of(() => { _ = request.send(edit @machine, only) }) == refusal
    expect @machine.work == before
    return
  }

  cheapest = permitted.min_by(method => (@real_cost(request, method), method == :copying))
  sent = request.send(edit @machine, only)
  expect sent.method == cheapest and sent.work == @machine.work.since(before)
  expect sent.buffer.size == part.size and sent.buffer.address % 4096 == part.address % 4096
  @record(index, request, sent)
}

fn World.record(edit self, index: Int, request: Request, sent: Transfer) {
  part = request.part
  var received = Held {
    process: request.to,
    buffer: sent.buffer,
    contents: zeros(with_margins(part).size),
    own_pages: if request.is_gift { pages_of(part).size } else { pages_needed(part, sent.method) },
  }

  edit source = @held[index]
  received.bytes(sent.buffer).copy_from(source.bytes(part))
  if not request.is_gift {
    received.loan = Loan { lender: index, bytes: part }
  } else if part == source.buffer {
    source.is_released = true
  } else {
    source.holes.append(whole_pages_of(part))
    source.own_pages -= whole_pages_of(part).size
  }

  @held.push(received)
}

fn World.release(edit self, index: Int) {
  @machine.release(@held[index].process, @held[index].buffer)
  @held[index].is_released = true
}

fn World.replace_process(edit self, position: Int) {
  process = @processes[position]
  @machine.exit(process)
  for edit held in @held {
    if held.process == process { held.is_released = true }
  }

  @processes[position] = @machine.spawn()
}

fn World.step(edit self) {
  open = List.filled_by(@held.size, index => index).filter(index => not @held[index].is_released)
  if open.is_empty() { return @allocate() }
  index = @pick(open)
  match @rng.below(40) {
    0..=5 => @allocate()
    6..=11 => @write(index)
    12..=19 => @transfer(index, false)
    20..=24 => @transfer(index, true)
    25..=38 => @release(index)
    else => @replace_process(@rng.below(@processes.size))
  }
}

// Each process can read just the pages that the model gives it, and finds the model's bytes there.
fn World.compare(self) {
  expect @machine.free_pages() == @free_pages()

  var readable = Set<(Process, Int)>()
  for held in @held {
    if held.is_released { continue }
    for page in pages_of(held.buffer) {
      if held.has_hole_in(page) { continue }
      expect @machine.read(held.process, page) == held.bytes(page)
      expect readable.add((held.process, page.address))
    }
  }

  for held in @held {
    if not @processes.has(held.process) { continue }
    for page in pages_of(Buffer { ..held.buffer, size: held.buffer.size + 4096 }) {
      if readable.has((held.process, page.address)) { continue }
      expect @machine.read(held.process, page) fails :unmapped
    }
  }
}

// In these tables, each kind of work is sometimes the one that decides.
fn World.pick_costs(edit self) -> Costs {
  Costs {
    copied_byte: @pick<u32>([0, 1, 1]),
    page_edit: @pick<u32>([0, 1000, 4096, 10_000]),
    remap: @pick<u32>([0, 4096, 10_000, 30_000]),
  }
}

test "a machine agrees with a plain model" (seed: u64, is_tight: Bool, keeps_few: Bool) {
  set_time_limit(120s)
  pages = if is_tight { 16 } else { 64 }
  routes = if keeps_few { Routes { history: 2, max_ready: 2 } } else { Routes {} }
  var machine = Machine.new(pages, routes: routes)
  processes = List.filled_by(3, _ => machine.spawn())
  var world = World { machine, pages, processes, rng: random.new(seed) }
  for _ in 0..150 {
    world.machine.costs = world.pick_costs()
    world.step()
    world.compare()
  }

  for position in 0..3 { world.replace_process(position) }
  expect world.machine.free_pages() == pages
}
