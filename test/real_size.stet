// Runs the package at sizes that would be too slow for an ordinary test.
import pagelend { Buffer, Feed, Machine, Process, Transfer, page_size }

const frame_size = 3840 * 2160 * 4

fn insist(holds: Bool, what: Str) {
  if not holds { panic("expected that {what}") }
}

fn shows(machine: Machine, process: Process, buffer: Buffer, expected: [u8]) -> Bool {
  var at = 0, is_same = true
  machine.scan(process, buffer, piece => {
    is_same = is_same and piece == expected[at..at + piece.size]
    at += piece.size
  })

  is_same and at == expected.size
}

// A second of 4K video goes to two borrowers, from a packed ring with no room for a copy.
fn stream() {
  pages = 3 * frame_size / page_size + 16
  var machine = Machine.new(pages)
  capture = machine.spawn()
  borrowers = [machine.spawn(), machine.spawn()]
  pool = machine.allocate(capture, 64 + 3 * frame_size)
  picture = List.filled_by(frame_size + 60, i => u8(i % 251))
  for number in 0..60 {
    frame = pool.part(64 + number % 3 * frame_size, frame_size)
    pixels = picture[number..number + frame_size]
    machine.write(capture, frame.address, pixels)
    for borrower in borrowers {
      loan = machine.lend(capture, borrower, frame)
      insist(shows(machine, borrower, loan.buffer, pixels), "the borrower sees the frame")
      insist(loan.work.copied_bytes == page_size, "only the ends are copied")
      insist(number < 4 or loan.work.page_edits == 0, "a steady stream edits no page entry")
      machine.release(borrower, loan.buffer)
    }
  }

  machine.exit(capture)
  insist(machine.free_pages() == pages, "the stream's memory is freed")
}

// The longest ring of 1080p frames that has to settle down, with the most sound after every one.
fn longest_ring() {
  var machine = Machine.new(6_100_000)
  (capture, mixer, recorder) = (machine.spawn(), machine.spawn(), machine.spawn())
  ring = List.filled_by(4000, _ => machine.allocate(capture, 1920 * 1080 * 3))
  block = machine.allocate(mixer, 512)
  for lap in 0..3 {
    for frame in ring {
      loan = machine.lend(capture, recorder, frame)
      insist(lap < 2 or loan.work.page_edits == 0, "the longest ring settles down")
      machine.release(recorder, loan.buffer)
      for _ in 0..4000 {
        machine.release(recorder, machine.lend(mixer, recorder, block).buffer)
      }
    }
  }
}

// One page is lent to a great many processes, either directly or each from the one before.
fn crowd(is_chain: Bool) {
  var machine = Machine.new(1)
  var holder = machine.spawn()
  var buffer = machine.allocate(holder, page_size)
  var processes: List<Process> = [holder]
  for _ in 0..200_000 {
    borrower = machine.spawn()
    processes.push(borrower)
    loan = machine.lend(holder, borrower, buffer)
    if is_chain { (holder, buffer) = (borrower, loan.buffer) }
  }

  for process in processes {
    insist(machine.free_pages() == 0, "the page stays until its last borrower exits")
    machine.exit(process)
  }

  insist(machine.free_pages() == 1, "the crowd's page is freed")
}

// The machine has a terabyte, which is more than its host has, but only a few frames are written.
fn vast_machine() {
  var machine = Machine.new((1 << 40) / page_size)
  capture = machine.spawn()
  preview = machine.spawn()
  picture = List.filled_by(frame_size, i => u8(i % 251))
  for size in [500_000, 6_000_000, frame_size, frame_size] {
    frame = machine.allocate(capture, size)
    machine.write(capture, frame.address, picture[..size])
    seen = machine.lend(capture, preview, frame).buffer
    insist(shows(machine, preview, seen, picture[..size]), "a vast machine holds its frames")
  }
}

fn publish(edit machine: Machine, capture: Process, feed: Feed, pixels: [u8]) {
  frame = machine.claim_frame(capture, feed)
  machine.write(capture, frame.address, pixels)
  _ = machine.publish(capture, feed)
}

fn borrow(edit machine: Machine, subscriber: Process, feed: Feed, expected: Int) -> Transfer {
  :frame(number, loan) = machine.take_frame(subscriber, feed) else panic("a frame is waiting")
  insist(number == expected, "frames come in order")
  loan
}

// A second of 4K video goes to a preview, while a recorder stalls.
fn stalled_feed() {
  pages = 6 * frame_size / page_size
  var machine = Machine.new(pages)
  (capture, recorder, preview) = (machine.spawn(), machine.spawn(), machine.spawn())
  feed = machine.open_feed(capture, 6, frame_size)
  machine.subscribe(recorder, feed, :in_order, 3)
  machine.subscribe(preview, feed, :newest, 2)
  picture = List.filled_by(frame_size + 60, i => u8(i % 251))
  for number in 0..60 {
    pixels = picture[number..number + frame_size]
    publish(edit machine, capture, feed, pixels)
    loan = borrow(edit machine, preview, feed, number)
    insist(shows(machine, preview, loan.buffer, pixels), "the preview sees every frame")
    insist(number < 7 or loan.work.page_edits == 0, "a feed settles down")
    machine.release(preview, loan.buffer)
  }

  machine.exit(capture)
  for number in 0..3 {
    seen = borrow(edit machine, recorder, feed, number).buffer
    pixels = picture[number..number + frame_size]
    insist(shows(machine, recorder, seen, pixels), "the recorder's frames have waited")
  }

  machine.exit(recorder)
  insist(machine.free_pages() == pages, "the feed's memory is freed")
}

// The longest feed of 1080p frames that has to settle down.
fn longest_feed() {
  var machine = Machine.new(6_100_000)
  (capture, recorder) = (machine.spawn(), machine.spawn())
  feed = machine.open_feed(capture, 4000, 1920 * 1080 * 3)
  machine.subscribe(recorder, feed, :in_order, 3999)
  for number in 0..3 * 4000 {
    publish(edit machine, capture, feed, [])
    loan = borrow(edit machine, recorder, feed, number)
    insist(number < 2 * 4000 or loan.work.page_edits == 0, "the longest feed settles down")
    machine.release(recorder, loan.buffer)
  }
}

// All but one of a great many frames wait for one subscriber, so each claim has to pass them.
fn deep_feed(frames: Size) {
  var machine = Machine.new(frames)
  (capture, recorder) = (machine.spawn(), machine.spawn())
  feed = machine.open_feed(capture, frames, page_size)
  machine.subscribe(recorder, feed, :in_order, frames - 1)
  for _ in 0..2 * frames { publish(edit machine, capture, feed, []) }
  insist(machine.counts(recorder, feed).missed == frames + 1, "the rest are missed")
  machine.close_feed(capture, feed)
  for number in 0..frames / 2 { _ = borrow(edit machine, recorder, feed, number) }
  machine.exit(recorder)
  insist(machine.free_pages() == frames, "the deep feed's memory is freed")
}

// A great many processes subscribe, either all to one feed or each to its own.
fn audience(count: Size, is_one_feed: Bool) {
  var machine = Machine.new(3 * count)
  capture = machine.spawn()
  (feed_count, frames) = if is_one_feed { (1, count + 1) } else { (count, 2) }
  feeds = List.filled_by(feed_count, _ => machine.open_feed(capture, frames, 1))
  viewers = List.filled_by(count, _ => machine.spawn())
  for at, viewer in viewers {
    machine.subscribe(viewer, feeds[at % feed_count], :newest, 1)
  }

  for _ in 0..5 {
    for feed in feeds { publish(edit machine, capture, feed, []) }
  }

  machine.exit(capture)
  for at, viewer in viewers { _ = borrow(edit machine, viewer, feeds[at % feed_count], 4) }
  for viewer in viewers { machine.exit(viewer) }
  insist(machine.free_pages() == 3 * count, "the audience's memory is freed")
}

// A great many previews open during one still slide, on a machine that has no page to spare.
fn latecomers(count: Size, size: Size) {
  pages = (count + 1) * size / page_size
  var machine = Machine.new(pages)
  capture = machine.spawn()
  feed = machine.open_feed(capture, count + 1, size)
  slide = List.filled_by(size, i => u8(i % 251))
  publish(edit machine, capture, feed, slide)
  previews = List.filled_by(count, _ => machine.spawn())
  before = machine.work
  for preview in previews {
    machine.subscribe(preview, feed, :newest, 1, from_latest: true)
  }

  insist(machine.work == before, "subscribing takes no work")

  machine.exit(capture)
  for preview in previews {
    seen = borrow(edit machine, preview, feed, 0).buffer
    insist(shows(machine, preview, seen, slide), "a late preview sees the slide")
    machine.exit(preview)
  }

  insist(machine.free_pages() == pages, "the slide's memory is freed")
}

fn main() {
  vast_machine()
  stream()
  longest_ring()
  crowd(false)
  crowd(true)
  stalled_feed()
  longest_feed()
  deep_feed(200_000)
  audience(200_000, true)
  audience(200_000, false)
  latecomers(5, frame_size)
  latecomers(200_000, page_size)
}
