import pagelend { Buffer, Machine, Method, Process, Transfer, page_size }

// Returns bytes that are never zero, and differ from page to page and from seed to seed.
pub fn pattern(size: Size, seed: Size) -> List<u8> {
  List.filled_by(size, i => u8(1 + (i + seed) % 251))
}

pub fn zeros(size: Size) -> List<u8> { List.filled(size, u8(0)) }

// Allocates a buffer, and fills it with the pattern.
pub fn filled(edit machine: Machine, process: Process, size: Size, seed: Size = 0) -> Buffer {
  buffer = machine.allocate(process, size)
  machine.write(process, buffer.address, pattern(size, seed))
  buffer
}

pub fn lend_and_return(
  edit machine: Machine,
  from: Process,
  to: Process,
  buffer: Buffer,
  only: Method? = none,
) -> ignorable Transfer {
  loan = machine.lend(from, to, buffer, only)
  machine.release(to, loan.buffer)
  loan
}

// Widens a buffer to all of the pages that it touches.
pub fn with_margins(buffer: Buffer) -> Buffer {
  before = buffer.address % page_size
  Buffer { address: buffer.address - before, size: (before + buffer.size).round_up(page_size) }
}
