// Runs the package at sizes that would be too slow for an ordinary test.
import pagelend { Buffer, Machine, Process, page_size }

const frame_size = 3840 * 2160 * 4

fn insist(holds: Bool, what: Str) {
  if not holds { panic("expected that {what}") }
}

fn shows(machine: Machine, process: Process, buffer: Buffer, expected: [u8]) -> Bool {
  var at = 0, is_same = true
  machine.scan(process, buffer, piece => {
    is_same = is_same and piece == expected[at..at + piece.size]
    at += piece.size
  })

  is_same and at == expected.size
}

// A second of 4K video goes to two borrowers, from a packed ring with no room for a copy.
fn stream() {
  pages = 3 * frame_size / page_size + 16
  var machine = Machine.new(pages)
  capture = machine.spawn()
  borrowers = [machine.spawn(), machine.spawn()]
  pool = machine.allocate(capture, 64 + 3 * frame_size)
  picture = List.filled_by(frame_size + 60, i => u8(i % 251))
  for number in 0..60 {
    frame = pool.part(64 + number % 3 * frame_size, frame_size)
    pixels = picture[number..number + frame_size]
    machine.write(capture, frame.address, pixels)
    for borrower in borrowers {
      loan = machine.lend(capture, borrower, frame)
      insist(shows(machine, borrower, loan.buffer, pixels), "the borrower sees the frame")
      insist(loan.work.copied_bytes == page_size, "only the ends are copied")
      insist(number < 4 or loan.work.page_edits == 0, "a steady stream edits no page entry")
      machine.release(borrower, loan.buffer)
    }
  }

  machine.exit(capture)
  insist(machine.free_pages() == pages, "the stream's memory is freed")
}

// The longest ring of 1080p frames that has to settle down, with the most sound after every one.
fn longest_ring() {
  var machine = Machine.new(6_100_000)
  (capture, mixer, recorder) = (machine.spawn(), machine.spawn(), machine.spawn())
  ring = List.filled_by(4000, _ => machine.allocate(capture, 1920 * 1080 * 3))
  block = machine.allocate(mixer, 512)
  for lap in 0..3 {
    for frame in ring {
      loan = machine.lend(capture, recorder, frame)
      insist(lap < 2 or loan.work.page_edits == 0, "the longest ring settles down")
      machine.release(recorder, loan.buffer)
      for _ in 0..4000 {
        machine.release(recorder, machine.lend(mixer, recorder, block).buffer)
      }
    }
  }
}

// One page is lent to a great many processes, either directly or each from the one before.
fn crowd(is_chain: Bool) {
  var machine = Machine.new(1)
  var holder = machine.spawn()
  var buffer = machine.allocate(holder, page_size)
  var processes: List<Process> = [holder]
  for _ in 0..200_000 {
    borrower = machine.spawn()
    processes.push(borrower)
    loan = machine.lend(holder, borrower, buffer)
    if is_chain { (holder, buffer) = (borrower, loan.buffer) }
  }

  for process in processes {
    insist(machine.free_pages() == 0, "the page stays until its last borrower exits")
    machine.exit(process)
  }

  insist(machine.free_pages() == 1, "the crowd's page is freed")
}

// The machine has a terabyte, which is more than its host has, but only a few frames are written.
fn vast_machine() {
  var machine = Machine.new((1 << 40) / page_size)
  capture = machine.spawn()
  preview = machine.spawn()
  picture = List.filled_by(frame_size, i => u8(i % 251))
  for size in [500_000, 6_000_000, frame_size, frame_size] {
    frame = machine.allocate(capture, size)
    machine.write(capture, frame.address, picture[..size])
    seen = machine.lend(capture, preview, frame).buffer
    insist(shows(machine, preview, seen, picture[..size]), "a vast machine holds its frames")
  }
}

fn main() {
  vast_machine()
  stream()
  longest_ring()
  crowd(false)
  crowd(true)
}
