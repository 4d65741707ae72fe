import pagelend { Buffer, Costs, Machine, Process, Routes, Work }
import ./helpers { filled, pattern, with_margins, zeros }

// Ten whole pages, and a partial one.
const frame_size = 10 * 4096 + 1000

// Returns the work of twenty rounds, after a few to warm up.
fn steady_work(edit machine: Machine, round: fn(edit Machine, Int)) -> Work {
  for number in 0..8 { round(edit machine, number) }
  before = machine.work
  for number in 8..28 { round(edit machine, number) }
  machine.work.since(before)
}

fn lend_and_return(edit machine: Machine, from: Process, to: Process, frame: Buffer) -> Work {
  loan = machine.lend(from, to, frame)
  machine.release(to, loan.buffer)
  loan.work
}

test "a ring of lent frames settles down, though the recorder lags" {
  var machine = Machine.new(each(40, 400))
  capture = machine.spawn()
  preview = machine.spawn()
  recorder = machine.spawn()
  pool = machine.allocate(capture, 3 * frame_size + 1)
  var queue = Deque<Buffer>()
  work = steady_work(edit machine, (edit running, number) => {
    frame = pool.part(1 + number % 3 * frame_size, frame_size)
    running.write(capture, frame.address, pattern(frame_size, number))
    _ = lend_and_return(edit running, capture, preview, frame)
    queue.push_back(running.lend(capture, recorder, frame).buffer)
    if queue.size == 3 and queue.pop_front() is some(oldest) {
      expect running.read(recorder, oldest) == pattern(frame_size, number - 2)
      running.release(recorder, oldest)
    }
  })

  // Each frame has nine whole pages.
  expect work.page_edits == 0 and work.copied_bytes == 40 * (frame_size - 9 * 4096)
}

test "a stream settles down when each frame is newly allocated" {
  var machine = Machine.new(each(12, 400))
  capture = machine.spawn()
  recorder = machine.spawn()
  is_gift = each(true, false)
  work = steady_work(edit machine, (edit running, number) => {
    frame = filled(edit running, capture, frame_size, number)
    sent = if is_gift {
      running.give(capture, recorder, frame)
    } else {
      running.lend(capture, recorder, frame)
    }

    if not is_gift { running.release(capture, frame) }
    expect running.read(recorder, sent.buffer) == pattern(frame_size, number)
    running.release(recorder, sent.buffer)
  })

  expect work.page_edits == 0 and work.copied_bytes == 20 * 1000
}

test "a frame that's given round a circle needs only directory edits" {
  var machine = Machine.new(400)
  circle = List.filled_by(3, _ => machine.spawn())
  var frame = machine.allocate(circle[0], 10 * 4096)
  work = steady_work(edit machine, (edit running, _) => {
    for at, process in circle {
      frame = running.give(process, circle[(at + 1) % 3], frame).buffer
    }
  })

  expect work == Work { directory_edits: 60 * 2, remaps: 60 }
}

test "a stream of small copies edits no page entries either" {
  var machine = Machine.new(400)
  capture = machine.spawn()
  preview = machine.spawn()
  sound = machine.allocate(capture, 6000)
  work = steady_work(edit machine, (edit running, _) => {
    _ = lend_and_return(edit running, capture, preview, sound)
  })

  expect work.page_edits == 0 and work.remaps == 0
}

// Lends each frame in turn, and returns how many page entries each loan edited.
fn edits_for(routes: Routes, senders_and_frames: [(Int, Int)]) -> List<Int> {
  var machine = Machine.new(400, routes: routes)
  receiver = machine.spawn()
  senders = List.filled_by(3, _ => machine.spawn())
  pools = senders.map(sender => machine.allocate(sender, 3 * 40_960))
  senders_and_frames.map(((sender, frame)) => {
    part = pools[sender].part(frame * 40_960, 40_960)
    lend_and_return(edit machine, senders[sender], receiver, part).page_edits
  })
}

test "a route's mappings are kept from its second use, if that comes soon enough" {
  expect edits_for(Routes {}, [(0, 0), (0, 0), (0, 0)]) == [10, 10, 0]
  expect edits_for(Routes { history: 2 }, [(0, 0), (1, 0), (0, 0), (0, 0)]) == [10, 10, 10, 0]
  expect edits_for(Routes { history: 2 }, [(0, 0), (1, 0), (2, 0), (0, 0), (0, 0)])
    == [10, 10, 10, 10, 10]
}

test "the mapping that's been idle longest is dropped" {
  frames = [0, 0, 1, 0, 2, 0, 1].map(frame => (0, frame))
  expect edits_for(Routes { max_ready: 2 }, frames) == [10, 10, 10, 0, 10, 0, 10]
  expect edits_for(each(Routes { max_ready: 0 }, Routes { history: 0 }), frames)
    == List.filled(7, 10)
}

test "a ready mapping shows nothing while it waits, and nothing old when it reopens" {
  var machine = Machine.new(400)
  capture = machine.spawn()
  preview = machine.spawn()
  frame = filled(edit machine, capture, frame_size)
  _ = lend_and_return(edit machine, capture, preview, frame)
  seen = machine.lend(capture, preview, frame).buffer
  machine.release(preview, seen)
  expect machine.read(preview, seen) fails :unmapped
  expect machine.lend(preview, preview, seen) fails :unmapped
  expect machine.free_pages() == 400 - 11

  shorter = machine.lend(capture, preview, frame.part(0, frame_size - 999))
  expect shorter.buffer.address == seen.address and shorter.work.page_edits == 0
  expect machine.read(preview, with_margins(seen)) == pattern(40_961, 0) + zeros(4095)
}

test "a ready mapping counts in the choice of method" {
  var machine = Machine.new(400, Costs { copied_byte: 1, page_edit: 5000, remap: 0 })
  capture = machine.spawn()
  preview = machine.spawn()
  frame = machine.allocate(capture, 40_960)
  for _ in 0..2 {
    machine.release(preview, machine.lend(capture, preview, frame, only: :copying).buffer)
  }

  // The first copy goes into the ready mapping. That leaves none for a second.
  expect machine.lend(capture, preview, frame).method == :copying
  expect machine.lend(capture, preview, frame).method == :remapping
}

test "a stale entry in a ready mapping is paid for and mended" {
  remap = each(u32(9), 10)
  var machine = Machine.new(400)
  capture = machine.spawn()
  preview = machine.spawn()
  first = machine.allocate(capture, 40_960)
  for _ in 0..2 { _ = lend_and_return(edit machine, capture, preview, first) }

  // The second frame has all of the first one's pages except its last.
  _ = machine.give(capture, machine.spawn(), first.part(9 * 4096, 4096), only: :remapping)
  machine.release(capture, first)
  second = filled(edit machine, capture, 40_960)

  // A copy takes ten edits, and a remap takes one.
  machine.costs = Costs { copied_byte: 0, page_edit: 1, remap }
  loan = machine.lend(capture, preview, second)
  expect (loan.method, loan.work.page_edits)
    == if remap == 9 { (:remapping, 1) } else { (:copying, 10) }
  expect machine.read(preview, loan.buffer) == pattern(40_960, 0)
}

test "a borrower's own buffer of the same size doesn't spoil its ready mapping" {
  var machine = Machine.new(400)
  capture = machine.spawn()
  preview = machine.spawn()
  frame = machine.allocate(capture, frame_size)
  for _ in 0..2 { _ = lend_and_return(edit machine, capture, preview, frame) }
  _ = machine.allocate(preview, frame_size)
  expect lend_and_return(edit machine, capture, preview, frame).page_edits == 0
}

type Freeing = release | exit | last_loan | copied_gift | copied_part

test "among many ready mappings, one is found as soon as its pages are freed" {
  var machine = Machine.new(4000)
  (capture, recorder, writer) = (machine.spawn(), machine.spawn(), machine.spawn())
  frames = List.filled_by(100, _ => machine.allocate(capture, frame_size))
  gifts = frames.map(frame => machine.give(capture, recorder, frame).buffer)
  expect not frames.has(machine.allocate(capture, frame_size))

  at = each(1, 50, 99)
  gift = gifts[at]
  match each(Freeing.all) {
    :release => machine.release(recorder, gift)
    :exit => {
      _ = machine.give(recorder, writer, gift)
      machine.exit(writer)
    }
    :last_loan => {
      loan = machine.lend(recorder, writer, gift).buffer
      machine.release(recorder, gift)
      machine.release(writer, loan)
    }
    :copied_gift => { _ = machine.give(recorder, writer, gift, only: :copying) }
    :copied_part => {
      _ = machine.give(recorder, writer, gift.part(1, 30_000), only: :copying)
    }
  }

  expect machine.allocate(capture, frame_size) == frames[at]
}

test "an exit can free the pages that many ready mappings name" {
  var machine = Machine.new(4000)
  (capture, recorder) = (machine.spawn(), machine.spawn())
  frames = List.filled_by(100, _ => machine.allocate(capture, frame_size))
  for borrower in [capture, recorder] {
    for frame in frames { _ = lend_and_return(edit machine, capture, borrower, frame) }
    _ = machine.allocate(borrower, frame_size)
  }

  for frame in frames { _ = machine.give(capture, recorder, frame) }
  _ = machine.allocate(capture, frame_size)
  for process in each([capture, recorder], [recorder, capture]) { machine.exit(process) }
  expect machine.free_pages() == 4000
}
