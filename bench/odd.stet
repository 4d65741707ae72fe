// Times uses that are nothing like a stream of frames, to see that tuning hasn't slowed them. Build
// it before you time it.
import pagelend { Buffer, Machine, Refusal, Routes, page_size }
import random

const pages = 65_536

fn time(name: Str, job: fn() -> Int fails Refusal) {
  start = Clock.monotonic()
  answer = job()
  Console.print("{name.pad_end(40)} {Clock.monotonic() - start}  ({answer})")
}

fn tiny_machines() -> Int {
  var sum = 0
  for _ in 0..100_000 {
    var machine = Machine.new(4)
    (from, to) = (machine.spawn(), machine.spawn())
    buffer = machine.allocate(from, 5)
    machine.write(from, buffer.address, "hello")
    sum += machine.read(to, machine.lend(from, to, buffer).buffer).size
  }

  sum
}

// No two of the frame's pages are next to each other.
fn scattered_frame(is_read: Bool) -> Int {
  var machine = Machine.new(6002)
  (from, to) = (machine.spawn(), machine.spawn())
  small = List.filled_by(6002, _ => machine.allocate(from, 1))
  for number in 0..small.size by 2 { machine.release(from, small[number]) }
  frame = machine.allocate(from, 3000 * page_size - 1)
  pixels = List.filled(frame.size, u8(1))
  for _ in 0..if is_read { 100 } else { 10_000 } {
    if is_read { machine.write(from, frame.address, pixels) }
    loan = machine.lend(from, to, frame).buffer
    if is_read and machine.read(to, loan) != pixels { panic("the borrower sees the frame") }
    machine.release(to, loan)
  }

  machine.work.page_edits
}

fn pages_given_in_any_order() -> Int {
  var machine = Machine.new(pages), rng = random.new(1)
  (from, to) = (machine.spawn(), machine.spawn())
  pool = machine.allocate(from, pages * page_size)
  var order = List.filled_by(pages, page => page)
  rng.shuffle(edit order)
  for page in order {
    machine.release(to, machine.give(from, to, pool.part(page * page_size, page_size)).buffer)
  }

  machine.work.page_edits
}

// Buffers of any size are kept for any time, so few mappings suit and memory is in fragments.
fn churn(routes: Routes) -> Int {
  var machine = Machine.new(pages, routes: routes), rng = random.new(1)
  (from, to) = (machine.spawn(), machine.spawn())
  var held = List<Buffer>()
  for _ in 0..100_000 {
    buffer = machine.allocate(from, 1 + rng.below(400_000))
    machine.write(from, buffer.address, "header")
    held.push(machine.give(from, to, buffer).buffer)
    if held.size > 1000 { machine.release(to, held.swap_remove(rng.below(held.size))) }
  }

  machine.work.page_edits
}

fn crowd() -> Int {
  var machine = Machine.new(1)
  owner = machine.spawn()
  buffer = machine.allocate(owner, page_size)
  borrowers = List.filled_by(200_000, _ => machine.spawn())
  for borrower in borrowers {
    for _ in 0..2 {
      machine.release(borrower, machine.lend(owner, borrower, buffer).buffer)
    }
  }

  for borrower in borrowers { machine.exit(borrower) }
  machine.work.page_edits
}

fn main() {
  time("tiny machines", tiny_machines)
  time("a scattered frame, lent", () => scattered_frame(false))
  time("a scattered frame, written and read", () => scattered_frame(true))
  time("pages given in any order", pages_given_in_any_order)
  time("churn", () => churn(Routes {}))
  time("churn, with many mappings ready", () => churn(Routes { max_ready: 10_000 }))
  time("a crowd of borrowers", crowd)
}
