import pagelend { Machine, Method, Work }
import ./helpers { filled, pattern, with_margins, zeros }

test "the receiver owns a gift, and the giver has lost it" {
  var machine = Machine.new(16)
  capture = machine.spawn()
  recorder = machine.spawn()
  frame = filled(edit machine, capture, 10_000)
  gift = machine.give(capture, recorder, frame, each(Method.all)).buffer
  expect machine.read(capture, frame.part(9999, 1)) fails :unmapped
  expect machine.release(capture, frame) fails :unmapped

  machine.exit(capture)
  expect machine.free_pages() == 13
  machine.write(recorder, gift.address, [0])
  expect machine.read(recorder, gift) == zeros(1) + pattern(9999, 1)
  machine.release(recorder, gift)
  expect machine.free_pages() == 16
}

test "what the giver wrote past the end of its buffer doesn't go along" {
  var machine = Machine.new(16)
  capture = machine.spawn()
  recorder = machine.spawn()
  frame = machine.allocate(capture, 5000)
  machine.write(capture, frame.address, pattern(8192, 0))
  gift = machine.give(capture, recorder, frame, each(Method.all)).buffer
  expect machine.read(recorder, with_margins(gift)) == pattern(5000, 0) + zeros(3192)
}

test "giving part of a buffer takes only that part's whole pages" {
  var machine = Machine.new(16)
  capture = machine.spawn()
  recorder = machine.spawn()
  packet = filled(edit machine, capture, 4 * 4096)
  payload = packet.part(100, 3 * 4096)
  gift = machine.give(capture, recorder, payload, each(Method.all)).buffer
  expect machine.read(recorder, with_margins(gift))
    == zeros(100) + pattern(3 * 4096, 100) + zeros(3996)
  expect machine.read(capture, packet.part(0, 4096)) == pattern(4096, 0)
  expect machine.read(capture, packet.part(3 * 4096, 4096)) == pattern(4096, 3 * 4096)
  expect machine.read(capture, packet.part(4096, 1)) fails :unmapped
  expect machine.write(capture, packet.address + 3 * 4096 - 1, [0]) fails :unmapped
  expect machine.give(capture, recorder, payload) fails :unmapped
  expect machine.lend(capture, recorder, packet) fails :unmapped

  machine.release(capture, packet)
  expect machine.free_pages() == 12
  machine.release(recorder, gift)
  expect machine.free_pages() == 16
}

test "a frame on loan can't be given by either side, but its neighbor can" {
  var machine = Machine.new(64)
  capture = machine.spawn()
  preview = machine.spawn()
  recorder = machine.spawn()
  method = each(Method.all)
  pool = filled(edit machine, capture, 20_000)
  shown = machine.lend(capture, preview, pool.part(0, 10_000), method).buffer
  expect machine.give(capture, recorder, pool) fails :lent
  expect machine.give(capture, recorder, pool.part(9999, 10_001)) fails :lent
  expect machine.give(preview, recorder, shown) fails :borrowed

  gift = machine.give(capture, recorder, pool.part(10_000, 10_000), method).buffer
  machine.write(recorder, with_margins(gift).address, zeros(3 * 4096))
  expect machine.read(preview, shown) == pattern(10_000, 0)
}

test "a partial gift edits the giver's entries for the pages lost or kept, whichever are fewer" {
  var machine = Machine.new(4000)
  capture = machine.spawn()
  recorder = machine.spawn()
  pool = machine.allocate(capture, 2000 * 4096)
  var first = 0
  for (pages, page_edits, directory_edits) in [
    (40, 40, 0),
    (980, 980, 0),
    (970, 10, 4),
    (1, 1, 0),
  ] {
    work = machine.give(capture, recorder, pool.part(first * 4096, pages * 4096)).work
    first += pages

    // The receiver's edits are counted too.
    expect work.page_edits == page_edits + pages
    expect work.directory_edits == directory_edits + pages.ceil_div(512)
  }

  // The route is busy, so the entries that were cleared in the first table are put back.
  before = machine.work
  machine.release(capture, pool)
  expect machine.work.since(before) == Work { page_edits: 40 + 980, directory_edits: 4 }
}

test "a full machine refuses a gift that has a partial page" {
  var machine = Machine.new(1519)
  (capture, recorder) = (machine.spawn(), machine.spawn())
  frame = machine.allocate(capture, 6_220_800)
  before = machine.work
  expect machine.give(capture, recorder, frame) fails :out_of_memory
  expect machine.work == before
  expect machine.write(capture, frame.address, [1]) succeeds
}

test "a full machine remaps a gift of whole pages" {
  var machine = Machine.new(1519)
  (capture, recorder) = (machine.spawn(), machine.spawn())
  gift = machine.give(capture, recorder, machine.allocate(capture, 6_221_824))
  expect (gift.method, gift.work.copied_bytes) == (:remapping, 0)
}

test "a process can lend and give to itself" {
  var machine = Machine.new(65_536)
  capture = machine.spawn()
  frame = machine.allocate(capture, 6_220_800)
  loan = machine.lend(capture, capture, frame).buffer
  expect machine.free_pages() == 64_016
  expect machine.write(capture, loan.address, [1]) fails :borrowed
  expect machine.write(capture, frame.address, [1]) fails :lent

  machine.release(capture, loan)
  gift = machine.give(capture, capture, frame).buffer
  expect machine.read(capture, frame) fails :unmapped
  expect machine.write(capture, gift.address, [1]) succeeds
  expect machine.free_pages() == 64_017
}
