// The work that a stream does in each round, once it has warmed up, with the default costs. A test
// of which ready mapping one call finds belongs in routes.tests.
import pagelend { Buffer, Machine, Method, Order, Process, Routes, Work }
import random
import ./helpers { filled, lend_and_return, pattern, with_margins, zeros }

const frame_size = 6_220_800         // 1080p
const small_size = 10 * 4096 + 1000  // Ten whole pages, and a partial one.

// Returns the work of each round, after some to warm up.
fn warm_work(
  edit machine: Machine,
  warm_up: Size,
  rounds: Size,
  round: fn(edit Machine, Int),
) -> List<Work> {
  for number in 0..warm_up { round(edit machine, number) }
  List.filled_by(rounds, number => {
    before = machine.work
    round(edit machine, warm_up + number)
    machine.work.since(before)
  })
}

test "a ring of lent frames settles down, though the recorder lags" {
  var machine = Machine.new(each(40, 400))
  capture = machine.spawn()
  preview = machine.spawn()
  recorder = machine.spawn()
  pool = machine.allocate(capture, 3 * small_size + 1)
  var queue = Deque<Buffer>()
  rounds = warm_work(edit machine, 8, 20, (edit running, number) => {
    frame = pool.part(1 + number % 3 * small_size, small_size)
    running.write(capture, frame.address, pattern(small_size, number))
    lend_and_return(edit running, capture, preview, frame)
    queue.push_back(running.lend(capture, recorder, frame).buffer)
    if queue.size == 3 and queue.pop_front() is some(oldest) {
      expect running.read(recorder, oldest) == pattern(small_size, number - 2)
      running.release(recorder, oldest)
    }
  })

  // Each frame has nine whole pages.
  for work in rounds {
    expect work.page_edits == 0 and work.copied_bytes == 2 * (small_size - 9 * 4096)
  }
}

test "a stream settles down when each frame is newly allocated" {
  var machine = Machine.new(each(12, 400))
  capture = machine.spawn()
  recorder = machine.spawn()
  is_gift = each(true, false)
  rounds = warm_work(edit machine, 8, 20, (edit running, number) => {
    frame = filled(edit running, capture, small_size, number)
    sent = if is_gift {
      running.give(capture, recorder, frame)
    } else {
      running.lend(capture, recorder, frame)
    }

    if not is_gift { running.release(capture, frame) }
    expect running.read(recorder, sent.buffer) == pattern(small_size, number)
    running.release(recorder, sent.buffer)
  })

  for work in rounds { expect work.page_edits == 0 and work.copied_bytes == 1000 }
}

test "a frame that's given round a circle needs only directory edits" {
  var machine = Machine.new(400)
  circle = List.filled_by(3, _ => machine.spawn())
  var frame = machine.allocate(circle[0], 10 * 4096)
  rounds = warm_work(edit machine, 8, 20, (edit running, _) => {
    for at, process in circle {
      frame = running.give(process, circle[(at + 1) % 3], frame).buffer
    }
  })

  for work in rounds { expect work == Work { directory_edits: 3 * 2, remaps: 3 } }
}

test "a stream of small copies edits no page entries either" {
  var machine = Machine.new(400)
  capture = machine.spawn()
  preview = machine.spawn()
  sound = machine.allocate(capture, 6000)
  rounds = warm_work(edit machine, 8, 20, (edit running, _) => {
    lend_and_return(edit running, capture, preview, sound)
  })

  for work in rounds { expect work.page_edits == 0 and work.remaps == 0 }
}

test "a stream that has been copied goes on being copied only up to five whole pages" {
  (size, method) = each((20_480, Method.copying), (24_576, Method.remapping))
  var machine = Machine.new(65_536)
  (capture, preview) = (machine.spawn(), machine.spawn())
  frame = machine.allocate(capture, size)
  for _ in 0..2 {
    lend_and_return(edit machine, capture, preview, frame, only: :copying)
  }

  for _ in 0..100 {
    expect lend_and_return(edit machine, capture, preview, frame).method == method
  }
}

test "sound doesn't unsettle the video" {
  (blocks, are_held, copied) = each((100, false, 54_272), (25, true, 15_872))
  var machine = Machine.new(200_000)
  (capture, mixer, recorder) = (machine.spawn(), machine.spawn(), machine.spawn())
  ring = List.filled_by(4, _ => machine.allocate(capture, frame_size))
  block = machine.allocate(mixer, 512)
  var held = List<Buffer>()
  rounds = warm_work(edit machine, 24, 24, (edit running, number) => {
    lend_and_return(edit running, capture, recorder, ring[number % 4])
    for _ in 0..blocks {
      loan = running.lend(mixer, recorder, block).buffer
      if are_held { held.push(loan) } else { running.release(recorder, loan) }
    }

    if number % 3 == 2 {
      for loan in held.take() { running.release(recorder, loan) }
    }
  })

  for work in rounds { expect (work.page_edits, work.copied_bytes) == (0, copied) }
}

// Returns the work of each loan in a ring's fourth lap.
fn warm_lap(take machine: Machine, frames: Size) -> List<Work> {
  (capture, recorder) = (machine.spawn(), machine.spawn())
  ring = List.filled_by(frames, _ => machine.allocate(capture, frame_size))
  warm_work(edit machine, 3 * frames, frames, (edit running, number) => {
    lend_and_return(edit running, capture, recorder, ring[number % frames])
  })
}

test "a long ring settles down" {
  (frames, pages) = each((120, 200_000), (3600, 6_000_000))
  for work in warm_lap(Machine.new(pages), frames) {
    expect (work.page_edits, work.copied_bytes) == (0, 3072)
  }
}

test "a caller that gives limits gets just those" {
  (frames, edits) = each((64, 0), (65, 1519))
  machine = Machine.new(200_000, routes: Routes { history: 64, max_ready: 64 })
  for work in warm_lap(machine, frames) { expect work.page_edits == edits }
}

type Source = ring | packed_ring | ring_of_gifts | new_loans | new_gifts
type Rotation = Int where 1 <= it <= 4000
type Interruption = Int where 0 <= it <= 4000

// The recorder holds all of the buffers at once, so each needs a mapping of its own. Once a lap,
// some other processes lend it sound between two frames.
test "any stream settles down, with up to 4,000 buffers and 4,000 other transfers" (
  source: Source,
  buffers: Rotation,
  blocks: Interruption,
  mixer_count: Rotation,
  are_held: Bool,
  extra_bytes: u16,
) {
  set_time_limit(120s)
  size = 40_000 + Int(extra_bytes)
  var machine = Machine.new(200_000)
  (capture, recorder) = (machine.spawn(), machine.spawn())
  mixers = List.filled_by(mixer_count, _ => machine.spawn())
  sounds = mixers.map(mixer => machine.allocate(mixer, 512))
  var ring: List<Buffer> = match source {
    :ring | :ring_of_gifts => List.filled_by(buffers, _ => machine.allocate(capture, size))
    :packed_ring => {
      pool = machine.allocate(capture, 64 + buffers * size)
      List.filled_by(buffers, at => pool.part(64 + at * size, size))
    }
    :new_loans | :new_gifts => []
  }

  var sound_edits = 0
  laps = warm_work(edit machine, 3, 1, (edit running, _) => {
    var frames = List<Buffer>(), held = List<Buffer>()
    for at in 0..buffers {
      frame = ring.get(at) else running.allocate(capture, size)
      sent = match source {
        :ring | :packed_ring | :new_loans => running.lend(capture, recorder, frame)
        :ring_of_gifts | :new_gifts => running.give(capture, recorder, frame)
      }

      partial = (-frame.address).floor_mod(4096) + (frame.address + size) % 4096
      expect sent.work.copied_bytes == partial
      if source == :new_loans { running.release(capture, frame) }
      frames.push(sent.buffer)
    }

    sound_edits = 0
    for number in 0..blocks {
      mixer = number % mixer_count
      loan = running.lend(mixers[mixer], recorder, sounds[mixer])
      sound_edits += loan.work.page_edits
      if are_held { held.push(loan.buffer) } else { running.release(recorder, loan.buffer) }
    }

    for at, frame in frames {
      if source == :ring_of_gifts {
        ring[at] = running.give(recorder, capture, frame).buffer
      } else {
        running.release(recorder, frame)
      }
    }

    for loan in held { running.release(recorder, loan) }
  })

  // The frames count as transfers between a mixer's blocks, so the sound may be past the limit.
  expect laps[0].page_edits == if buffers + blocks <= 4001 { 0 } else { sound_edits }
}

// Each packet is remapped, and has pages that no other had.
test "buffers that never repeat don't crowd out another sender's frames" {
  set_time_limit(120s)
  (frames, packets, encoder_count) = each((120, 200, 1), (4000, 6, 3), (4, 4000, 100))
  var machine = Machine.new(7_000_000)
  (capture, recorder) = (machine.spawn(), machine.spawn())
  ring = List.filled_by(frames, _ => machine.allocate(capture, frame_size))
  encoders = List.filled_by(encoder_count, _ => machine.spawn())
  pool_size = (4 * frames * packets / encoder_count + 10) * 4096
  pools = encoders.map(encoder => machine.allocate(encoder, pool_size))
  for number in 0..4 * frames {
    loan = machine.lend(capture, recorder, ring[number % frames])
    machine.release(recorder, loan.buffer)
    expect number < 3 * frames or loan.work.page_edits == 0
    for sent in number * packets..(number + 1) * packets {
      packet = pools[sent % encoder_count].part(sent / encoder_count * 4096, 10 * 4096)
      lend_and_return(edit machine, encoders[sent % encoder_count], recorder, packet)
    }
  }
}

test "a new ring takes the room that it needs from a stream that has ended" {
  (routes, ended, frames) = each((Routes {}, 16_384, 4000), (Routes { max_ready: 5000 }, 10, 5000))
  var machine = Machine.new(300_000, routes: routes)
  recorder = machine.spawn()
  for size in [ended, frames] {
    capture = machine.spawn()
    ring = List.filled_by(size, _ => machine.allocate(capture, 40_960))
    laps = warm_work(edit machine, 2, 1, (edit running, _) => {
      for frame in ring { lend_and_return(edit running, capture, recorder, frame) }
    })

    expect laps[0].page_edits == 0
  }
}

test "a ring that's lent with and without its header settles down, and shows no more than before" {
  var machine = Machine.new(65_536)
  (capture, recorder) = (machine.spawn(), machine.spawn())
  ring = List.filled_by(3, _ => machine.allocate(capture, 64 + frame_size))
  rounds = warm_work(edit machine, 9, 1000, (edit running, number) => {
    lend_and_return(edit running, capture, recorder, ring[number % 3])
    lend_and_return(edit running, capture, recorder, ring[number % 3].part(64, frame_size))
  })

  for work in rounds { expect (work.page_edits, work.copied_bytes) == (0, 10_304) }

  frame = ring[1009 % 3]
  ones = List.filled(frame.size, u8(1))
  machine.write(capture, frame.address, ones)
  first = machine.lend(capture, recorder, frame).buffer
  machine.release(recorder, first)
  second = machine.lend(capture, recorder, frame.part(64, frame_size)).buffer
  expect machine.read(recorder, with_margins(second)) == zeros(64) + ones[64..] + zeros(960)
  machine.write(capture, frame.address, pattern(64, 0))
  expect machine.write(capture, frame.address + 64, [2]) fails :lent
  machine.release(recorder, second)
  for loan in [first, second] {
    expect machine.read(recorder, loan.part(0, 1)) fails :unmapped
  }

  expect machine.free_pages() == 60_979
}

// These are few, so that two views often touch the same pages and differ in their partial ones.
table Margin | size: Int {
  flush      | 0
  header     | 64
  page       | 4096
  more       | 5000
}

data View { before: Margin, after: Margin, is_held: Bool }

test "a ring settles down, whatever views of each frame one process is lent" (
  views: List<View>,
  extra: Margin,
) {
  var machine = Machine.new(65_536)
  (capture, recorder) = (machine.spawn(), machine.spawn())
  ring = List.filled_by(3, _ => machine.allocate(capture, 30 * 4096 + extra.size))
  rounds = warm_work(edit machine, 9, 9, (edit running, number) => {
    frame = ring[number % 3]
    var held = List<Buffer>()
    for view in views {
      part = frame.part(view.before.size, frame.size - view.before.size - view.after.size)
      loan = running.lend(capture, recorder, part).buffer
      if view.is_held { held.push(loan) } else { running.release(recorder, loan) }
    }

    for loan in held { running.release(recorder, loan) }
  })

  for work in rounds { expect work.page_edits == 0 }
}

fn give_behind_header(edit machine: Machine, capture: Process, recorder: Process) {
  buffer = machine.allocate(capture, 64 + frame_size)
  machine.release(recorder, machine.give(capture, recorder, buffer.part(64, frame_size)).buffer)
  machine.release(capture, buffer)
}

test "giving the frame behind a header settles down" {
  var machine = Machine.new(each(200_000, 1521))
  (capture, recorder) = (machine.spawn(), machine.spawn())
  rounds = warm_work(edit machine, 24, 24, (edit running, _) => {
    give_behind_header(edit running, capture, recorder)
  })

  for work in rounds { expect work.copied_bytes == 7168 and work.page_edits <= 4 }
}

test "in a warm stream, the giver keeps its header and loses the frame at once" {
  var machine = Machine.new(200_000)
  (capture, recorder) = (machine.spawn(), machine.spawn())
  for _ in 0..24 { give_behind_header(edit machine, capture, recorder) }
  for _ in 0..2 {
    buffer = machine.allocate(capture, 64 + frame_size)
    expect machine.read(capture, buffer) == zeros(buffer.size)
    ones = List.filled(buffer.size, u8(1))
    machine.write(capture, buffer.address, ones)
    gift = machine.give(capture, recorder, buffer.part(64, frame_size)).buffer

    expect machine.read(capture, buffer.part(0, 64)) == ones[..64]
    machine.write(capture, buffer.address, pattern(64, 0))
    expect machine.read(capture, buffer.part(0, 64)) == pattern(64, 0)
    for offset in [4096, 3_000_000] {
      expect machine.read(capture, buffer.part(offset, 1)) fails :unmapped
      expect machine.write(capture, buffer.address + offset, [2]) fails :unmapped
    }

    expect machine.read(recorder, with_margins(gift)) == zeros(64) + ones[64..] + zeros(960)
    expect machine.free_pages() == 198_479
    machine.release(recorder, gift)
    machine.release(capture, buffer)
    expect machine.free_pages() == 200_000
    expect machine.read(capture, buffer.part(4096, 1)) fails :unmapped
  }
}

// Holds a buffer, and releases the one from so many rounds before.
fn hold_for(
  edit machine: Machine,
  process: Process,
  edit held: List<Buffer>,
  buffer: Buffer,
  rounds: Size,
) {
  held.push(buffer)
  if held.size > rounds { machine.release(process, held.remove(0)) }
}

// With headers kept for 100 rounds, there's too little memory for each to have a frame of its own.
test "keeping a header doesn't unsettle the frames" {
  (lag, warm_up, free_pages) = each((1, 24, 65_534), (3, 24, 65_530), (100, 200, 65_336))
  var machine = Machine.new(65_536), held = List<Buffer>()
  (capture, splitter, recorder) = (machine.spawn(), machine.spawn(), machine.spawn())
  rounds = warm_work(edit machine, warm_up, 1000, (edit running, number) => {
    buffer = running.give(capture, splitter, running.allocate(capture, 64 + frame_size)).buffer
    running.release(recorder, running.give(splitter, recorder, buffer.part(64, frame_size)).buffer)
    hold_for(edit running, splitter, edit held, buffer, lag)
    expect number < warm_up or running.free_pages() == free_pages
  })

  for work in rounds { expect work.copied_bytes == 10_304 and work.page_edits <= 4 }
}

test "a buffer that's given as two parts keeps to its bound, though one is held longer" {
  (sizes, lags, copied, free_pages, bound) = each(
    ([frame_size, frame_size], [1, 0], 6144, 64_017, 3044),
    ([2_073_600, 1_036_800], [0, 1], 5632, 65_282, 512),
  )

  pages = each(65_536, 1_000_000)
  var machine = Machine.new(pages), recorded = List<Buffer>(), shown = List<Buffer>()
  (capture, recorder, preview) = (machine.spawn(), machine.spawn(), machine.spawn())
  rounds = warm_work(edit machine, 24, 1000, (edit running, number) => {
    both = running.allocate(capture, sizes.sum())
    first = running.give(capture, recorder, both.part(0, sizes[0])).buffer
    second = running.give(capture, preview, both.part(sizes[0], sizes[1])).buffer
    running.release(capture, both)
    hold_for(edit running, recorder, edit recorded, first, lags[0])
    hold_for(edit running, preview, edit shown, second, lags[1])
    expect number < 24 or running.free_pages() == free_pages + pages - 65_536
  })

  for work in rounds {
    expect work.copied_bytes == copied and work.page_edits <= bound
  }
}

// A round allocates 761 pages and makes four gifts, and a lap has four rounds. So by README.md's
// count, the buffers in rotation need 3,076 pages.
test "planes that are held for different times settle with twice the pages that they need" {
  (sizes, lags) = ([2_073_600, 518_400, 518_400], [1, 3, 0])
  var machine = Machine.new(6200), held = List.filled(3, List<Buffer>())
  (capture, splitter) = (machine.spawn(), machine.spawn())
  receivers = List.filled_by(3, _ => machine.spawn())
  rounds = warm_work(edit machine, 24, 1000, (edit running, _) => {
    buffer = running.give(capture, splitter, running.allocate(capture, 3_114_496)).buffer
    planes = List.filled_by(3, at => {
      plane = buffer.part(4096 + sizes[..at].sum(), sizes[at])
      running.give(splitter, receivers[at], plane).buffer
    })

    running.release(splitter, buffer)
    for at, lag in lags {
      hold_for(edit running, receivers[at], edit held[at], planes[at], lag)
    }
  })

  // The splitter keeps 255 pages, then 130, then 4.
  for work in rounds {
    expect work.copied_bytes == 11_264 and work.page_edits <= 778
  }
}

test "a crop that's given, lent onward and held keeps to its bound" {
  var machine = Machine.new(65_536), held = List<Buffer>()
  (capture, filter) = (machine.spawn(), machine.spawn())
  previews = List.filled_by(each(1, 2), _ => machine.spawn())
  rounds = warm_work(edit machine, 6, 1000, (edit running, _) => {
    frame = running.allocate(capture, 8_294_400)
    crop = running.give(capture, filter, frame.part(0, 2_457_600)).buffer
    running.release(capture, frame)
    for preview in previews { lend_and_return(edit running, filter, preview, crop) }
    hold_for(edit running, filter, edit held, crop, 1)
  })

  for work in rounds { expect work.page_edits <= 2850 }
}

test "a stream doesn't wait for a small gift that's held for too long" {
  lag = each(100, 1000)
  var machine = Machine.new(65_536), held = List<Buffer>()
  (capture, archive) = (machine.spawn(), machine.spawn())
  previews = List.filled_by(3, _ => machine.spawn())
  rounds = warm_work(edit machine, 3, 400, (edit running, _) => {
    frame = running.allocate(capture, frame_size)
    for preview in previews { lend_and_return(edit running, capture, preview, frame) }
    strip = running.give(capture, archive, frame.part(40_960, 40_960)).buffer
    running.release(capture, frame)
    hold_for(edit running, archive, edit held, strip, lag)
  })

  // The strip's ten pages are entered in five mappings, and cleared and put back in one.
  for work in rounds { expect work.page_edits == 70 }
}

test "a filter settles down, though its output has as many pages as the crop that it borrows" {
  output_size = each(2_764_800, 2_764_700)
  var machine = Machine.new(65_536), held = List<Buffer>()
  (capture, filter, recorder) = (machine.spawn(), machine.spawn(), machine.spawn())
  rounds = warm_work(edit machine, 6, 1000, (edit running, _) => {
    frame = running.allocate(capture, 8_294_400)
    lend_and_return(edit running, capture, filter, frame.part(0, 2_764_800))
    running.release(capture, frame)
    output = running.give(filter, recorder, running.allocate(filter, output_size)).buffer
    hold_for(edit running, recorder, edit held, output, 1)
  })

  for work in rounds { expect work.page_edits == 0 }
}

test "two halves settle down, though one is released in batches, whose size changes" {
  var machine = Machine.new(each(65_536, 1_000_000)), held = List<Buffer>()
  (capture, recorder, preview) = (machine.spawn(), machine.spawn(), machine.spawn())
  for batch in [3, 12, 5] {
    rounds = warm_work(edit machine, 3 * batch, 120, (edit running, number) => {
      both = running.allocate(capture, 2 * frame_size)
      held.push(running.give(capture, recorder, both.part(0, frame_size)).buffer)
      second = running.give(capture, preview, both.part(frame_size, frame_size)).buffer
      running.release(capture, both)
      running.release(preview, second)
      if (number + 1) % batch == 0 {
        for half in held.take() { running.release(recorder, half) }
      }
    })

    for work in rounds { expect work.page_edits <= 3044 }
  }
}

type Extent = Int where 0 <= it <= 8_000_000

test "a stream that gives any part of a buffer edits at most two entries for each page kept" (
  before: Extent,
  extra: Extent,
  after: Extent,
  lag: u8,
  is_relayed: Bool,
) {
  size = 30_000 + extra
  given_pages = (before + size) / 4096 - before.ceil_div(4096)
  kept_pages = (before + size + after).ceil_div(4096) - given_pages
  most_held = lag % 4
  var machine = Machine.new(200_000), held = Deque<Buffer>()
  (camera, capture, recorder) = (machine.spawn(), machine.spawn(), machine.spawn())
  rounds = warm_work(edit machine, 12, 4, (edit running, _) => {
    var buffer = running.allocate(if is_relayed { camera } else { capture }, before + size + after)
    if is_relayed { buffer = running.give(camera, capture, buffer).buffer }
    gift = running.give(capture, recorder, buffer.part(before, size))
    expect gift.work.copied_bytes == size - given_pages * 4096
    if buffer.size > size { running.release(capture, buffer) }
    held.push_back(gift.buffer)
    if held.size > most_held and held.pop_front() is some(oldest) {
      running.release(recorder, oldest)
    }
  })

  for work in rounds { expect work.page_edits <= 2 * kept_pages }
}

type Limit = Int where 1 <= it <= 4

// The subscribers take and return frames at random, so they get the ring's frames in no set order.
test "any feed of frames of one length settles down" (
  seed: u64,
  first: (Order, Limit),
  second: (Order, Limit),
  spare_frames: Limit,
  extra: Extent,
  unpublished: Extent,
) {
  (frames, length) = (first.1 + second.1 + spare_frames, 1 + extra)
  var machine = Machine.new(200_000), rng = random.new(seed)
  capture = machine.spawn()
  subscribers = [machine.spawn(), machine.spawn()]
  feed = machine.open_feed(capture, frames, length + unpublished)
  for who, (order, limit) in [first, second] {
    machine.subscribe(subscribers[who], feed, order, limit)
  }

  var held = List<(Process, Buffer)>(), unsettled = [0, 0], edits = machine.work.page_edits
  for _ in 0..500 {
    _ = machine.claim_frame(capture, feed)
    _ = machine.publish(capture, feed, length)
    for who, subscriber in subscribers {
      if rng.below(3) > 0 and machine.take_frame(subscriber, feed) is :frame(_, loan) {
        expect loan.method == :copying or loan.work.copied_bytes == length % 4096
        expect loan.method == :remapping or length < 6 * 4096
        unsettled[who] += Int(loan.work.page_edits > 0)
        edits += loan.work.page_edits
        held.push((subscriber, loan.buffer))
      }

      if rng.below(3) > 0 and not held.is_empty() {
        (borrower, loan) = held.swap_remove(rng.below(held.size))
        machine.release(borrower, loan)
      }
    }
  }

  // A subscriber edits entries for at most two laps' worth of frames, and nothing else edits any.
  expect unsettled.all(takes => takes <= 2 * frames) and machine.work.page_edits == edits
}
