// Which mappings are kept ready, and what one call finds when it uses one. A test of the work that
// a whole stream does in each round belongs in settling.tests.
import pagelend { Costs, Machine, Routes }
import ./helpers { filled, lend_and_return, pattern, with_margins, zeros }

// Ten whole pages, and a partial one.
const frame_size = 10 * 4096 + 1000

// Lends each frame in turn, and returns how many page entries each loan edited.
fn edits_for(routes: Routes, senders_and_frames: [(Int, Int)]) -> List<Int> {
  var machine = Machine.new(400, routes: routes)
  receiver = machine.spawn()
  senders = List.filled_by(3, _ => machine.spawn())
  pools = senders.map(sender => machine.allocate(sender, 3 * 40_960))
  senders_and_frames.map(((sender, frame)) => {
    part = pools[sender].part(frame * 40_960, 40_960)
    lend_and_return(edit machine, senders[sender], receiver, part).work.page_edits
  })
}

test "a route's mappings are kept from its second use, if that comes soon enough" {
  expect edits_for(Routes {}, [(0, 0), (0, 0), (0, 0)]) == [10, 10, 0]
  expect edits_for(Routes { history: 2 }, [(0, 0), (1, 0), (0, 0), (0, 0)]) == [10, 10, 10, 0]
  expect edits_for(Routes { history: 2 }, [(0, 0), (1, 0), (2, 0), (0, 0), (0, 0)])
    == [10, 10, 10, 10, 10]
}

test "the mapping that's been idle longest is dropped" {
  frames = [0, 0, 1, 0, 2, 0, 1].map(frame => (0, frame))
  expect edits_for(Routes { max_ready: 2 }, frames) == [10, 10, 10, 0, 10, 0, 10]
  expect edits_for(each(Routes { max_ready: 0 }, Routes { history: 0 }), frames)
    == List.filled(7, 10)
}

test "a ready mapping shows nothing while it's closed, and nothing old when it reopens" {
  var machine = Machine.new(400)
  capture = machine.spawn()
  preview = machine.spawn()
  frame = filled(edit machine, capture, frame_size)
  lend_and_return(edit machine, capture, preview, frame)
  seen = lend_and_return(edit machine, capture, preview, frame).buffer
  expect machine.read(preview, seen) fails :unmapped
  expect machine.lend(preview, preview, seen) fails :unmapped
  expect machine.free_pages() == 400 - 11

  shorter = machine.lend(capture, preview, frame.part(0, frame_size - 999))
  expect shorter.buffer.address == seen.address and shorter.work.page_edits == 0
  expect machine.read(preview, with_margins(seen)) == pattern(40_961, 0) + zeros(4095)
}

test "a ready mapping counts in the choice of method" {
  var machine = Machine.new(400, Costs { copied_byte: 1, page_edit: 5000, remap: 0 })
  capture = machine.spawn()
  preview = machine.spawn()
  frame = machine.allocate(capture, 40_960)
  for _ in 0..2 {
    lend_and_return(edit machine, capture, preview, frame, only: :copying)
  }

  // The first copy goes into the ready mapping. That leaves none for a second.
  expect machine.lend(capture, preview, frame).method == :copying
  expect machine.lend(capture, preview, frame).method == :remapping
}

test "a stale entry in a ready mapping is paid for and corrected" {
  remap = each(u32(9), 10)
  var machine = Machine.new(400)
  capture = machine.spawn()
  preview = machine.spawn()
  first = machine.allocate(capture, 40_960)
  for _ in 0..2 { lend_and_return(edit machine, capture, preview, first) }

  // The second frame has all of the first one's pages except its last.
  _ = machine.give(capture, machine.spawn(), first.part(9 * 4096, 4096), only: :remapping)
  machine.release(capture, first)
  second = filled(edit machine, capture, 40_960)

  // A copy takes ten edits, and a remap takes one.
  machine.costs = Costs { copied_byte: 0, page_edit: 1, remap }
  loan = machine.lend(capture, preview, second)
  expect (loan.method, loan.work.page_edits)
    == if remap == 9 { (:remapping, 1) } else { (:copying, 10) }
  expect machine.read(preview, loan.buffer) == pattern(40_960, 0)
}

test "a borrower's own buffer of the same size doesn't spoil its ready mapping" {
  var machine = Machine.new(400)
  capture = machine.spawn()
  preview = machine.spawn()
  frame = machine.allocate(capture, frame_size)
  for _ in 0..2 { lend_and_return(edit machine, capture, preview, frame) }
  _ = machine.allocate(preview, frame_size)
  expect lend_and_return(edit machine, capture, preview, frame).work.page_edits == 0
}

type Freeing = release | exit | last_loan | copied_gift | copied_part

test "among many ready mappings, one is found as soon as its pages are freed" {
  var machine = Machine.new(4000)
  (capture, recorder, writer) = (machine.spawn(), machine.spawn(), machine.spawn())
  frames = List.filled_by(100, _ => machine.allocate(capture, frame_size))
  gifts = frames.map(frame => machine.give(capture, recorder, frame).buffer)
  expect not frames.has(machine.allocate(capture, frame_size))

  at = each(1, 50, 99)
  gift = gifts[at]
  match each(Freeing.all) {
    :release => machine.release(recorder, gift)
    :exit => {
      _ = machine.give(recorder, writer, gift)
      machine.exit(writer)
    }
    :last_loan => {
      loan = machine.lend(recorder, writer, gift).buffer
      machine.release(recorder, gift)
      machine.release(writer, loan)
    }
    :copied_gift => { _ = machine.give(recorder, writer, gift, only: :copying) }
    :copied_part => {
      _ = machine.give(recorder, writer, gift.part(1, 30_000), only: :copying)
    }
  }

  expect machine.allocate(capture, frame_size) == frames[at]
}

test "an exit can free the pages that many ready mappings name" {
  var machine = Machine.new(4000)
  (capture, recorder) = (machine.spawn(), machine.spawn())
  frames = List.filled_by(100, _ => machine.allocate(capture, frame_size))
  for borrower in [capture, recorder] {
    for frame in frames { lend_and_return(edit machine, capture, borrower, frame) }
    _ = machine.allocate(borrower, frame_size)
  }

  for frame in frames { _ = machine.give(capture, recorder, frame) }
  _ = machine.allocate(capture, frame_size)
  for process in each([capture, recorder], [recorder, capture]) { machine.exit(process) }
  expect machine.free_pages() == 4000
}
