part of pagelend

// Rules that take several calls to state. Each function makes the real calls on any machine, and is
// proved to return true. Nothing has to run them.

// A borrower can read all of the pages that its buffer touches. It finds what the lender would have
// read, with zeros on each side.
fn borrower_sees_only_the_buffer(
  take machine: Machine,
  from: Process,
  to: Process,
  buffer: Buffer,
  only: Method?,
) -> Bool {
  claim result

  sent = machine.read(from, buffer) catch _ { return true }
  loan = machine.lend(from, to, buffer, only) catch _ { return true }
  reads_only(machine, to, loan.buffer, sent)
}

// So does the receiver of a gift.
fn receiver_sees_only_the_buffer(
  take machine: Machine,
  from: Process,
  to: Process,
  buffer: Buffer,
  only: Method?,
) -> Bool {
  claim result

  sent = machine.read(from, buffer) catch _ { return true }
  gift = machine.give(from, to, buffer, only) catch _ { return true }
  reads_only(machine, to, gift.buffer, sent)
}

fn reads_only(machine: Machine, process: Process, buffer: Buffer, contents: [u8]) -> Bool {
  spec held = machine.mappings[machine.guess_at(process, buffer)]
  proved require machine.holds(process, buffer) and buffer.size == contents.size
  proved require held.table.entries.are_mapped(0, held.size())
  proved require every offset in 0..held.size() * page_size {
    held.table.entries.byte(machine.memory, offset)
      == if held.bytes.has(offset) { contents[offset - held.bytes.start] } else { 0 }
  }

  claim result

  before = buffer.address % page_size
  pages = Buffer {
    address: buffer.address - before,
    size: (before + buffer.size).round_up(page_size),
  }

  prove before == held.bytes.start and pages.size == held.size() * page_size
  seen = machine.read(process, pages) catch _ { return false }
  buffer.size == contents.size and seen.size == pages.size and every at in 0..seen.size {
    seen[at] == if before <= at < before + contents.size { contents[at - before] } else { 0 }
  }
}

// If a loan can be made by some method, then it's also made when the machine chooses, and its real
// work costs no more.
fn loan_costs_least(
  take machine: Machine,
  from: Process,
  to: Process,
  buffer: Buffer,
  other: Method,
) -> Bool {
  claim result

  prices = machine.costs
  var trial = copy machine
  forced = trial.lend(from, to, buffer, only: other) catch _ { return true }
  chosen = machine.lend(from, to, buffer) catch _ { return false }
  proof if (old machine).locate_source(from, to, buffer) returns (source, bytes) {
    spec facts = (old machine).facts(source, bytes, to, none)
    prove facts.permits(other) and forced.method == other
    costs.prices_differ_alike(
      prices,
      chosen.work,
      facts.estimate(chosen.method),
      forced.work,
      facts.estimate(other),
    )
  }

  forced.method == other and prices.price(chosen.work) <= prices.price(forced.work)
}

// The same goes for a gift.
fn gift_costs_least(
  take machine: Machine,
  from: Process,
  to: Process,
  buffer: Buffer,
  other: Method,
) -> Bool {
  claim result

  prices = machine.costs
  var trial = copy machine
  forced = trial.give(from, to, buffer, only: other) catch _ { return true }
  chosen = machine.give(from, to, buffer) catch _ { return false }
  proof if (old machine).locate_source(from, to, buffer) returns (source, bytes) {
    spec facts = (old machine).facts(source, bytes, to, none)
    prove facts.permits(other) and forced.method == other
    prove prices.price(facts.estimate(chosen.method)) <= prices.price(facts.estimate(other))
    costs.prices_differ_alike(
      prices,
      chosen.work,
      facts.estimate(chosen.method),
      forced.work,
      facts.estimate(other),
    )
  }

  forced.method == other and prices.price(chosen.work) <= prices.price(forced.work)
}
