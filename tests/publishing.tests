// A feed, as its producer sees it.
import pagelend { Buffer, Machine, Work }
import ./helpers { pattern, with_margins, zeros }

test "a feed's frames are zeros, each on its own pages" {
  var machine = Machine.new(10)
  capture = machine.spawn()
  frames = machine.frames(capture, machine.open_feed(capture, frames: 3, frame_size: 5000))
  expect machine.free_pages() == 4 and Set.of(frames).size == 3
  for frame in frames {
    expect frame.size == 5000 and machine.read(capture, with_margins(frame)) == zeros(8192)
  }
}

test "a feed is refused for bad sizes or too little memory" {
  var machine = Machine.new(10)
  capture = machine.spawn()
  most = Int.max_value()
  expect machine.open_feed(capture, each(-most - 1, 0, 1), 100) fails :too_few_frames
  expect machine.open_feed(capture, 2, each(-1, 0)) fails :bad_size
  (frames, size) = each((11, 1), (2, 5 * 4096 + 1), (most, 1), (2, most), (most, most))
  expect machine.open_feed(capture, frames, size) fails :out_of_memory
  expect machine.free_pages() == 10 and machine.work == Work {}

  _ = machine.open_feed(capture, 2, 5 * 4096)
  expect machine.free_pages() == 0
}

test "claims go round the ring, and find the bytes as they were" {
  var machine = Machine.new(10)
  capture = machine.spawn()
  feed = machine.open_feed(capture, 3, 5000)
  frames = machine.frames(capture, feed)
  for number in 0..7 {
    frame = machine.claim_frame(capture, feed)
    expect frame == frames[number % 3] and machine.claim_frame(capture, feed) == frame
    expect machine.read(capture, frame)
      == if number < 3 { zeros(5000) } else { pattern(5000, number - 3) }
    machine.write(capture, frame.address, pattern(5000, number))
    expect machine.publish(capture, feed) == number
  }
}

test "the producer can write only to the claimed frame" {
  var machine = Machine.new(10)
  capture = machine.spawn()
  feed = machine.open_feed(capture, 2, 5000)
  [first, second] = machine.frames(capture, feed) else panic("there are two frames")
  offset = each(0, 4999, 8191)
  expect machine.write(capture, first.address + offset, [1]) fails :not_claimed
  _ = machine.claim_frame(capture, feed)
  machine.write(capture, first.address + offset, [1])
  expect machine.write(capture, second.address + offset, [1]) fails :not_claimed
  _ = machine.publish(capture, feed)
  expect machine.write(capture, first.address + offset, [2]) fails :not_claimed
  expect machine.read(capture, Buffer { address: first.address + offset, size: 1 }) == [1]
}

test "no part of a frame can be lent, given or released by hand" {
  var machine = Machine.new(20)
  (capture, preview) = (machine.spawn(), machine.spawn())
  feed = machine.open_feed(capture, 2, 10_000)
  _ = machine.claim_frame(capture, feed)
  frame = machine.frames(capture, feed)[each(0, 1)]
  part = each(frame, frame.part(0, 1), frame.part(4096, 4096))
  expect machine.lend(capture, each(capture, preview), part) fails :in_a_feed
  expect machine.give(capture, preview, part) fails :in_a_feed
  expect machine.release(capture, part) fails :in_a_feed
}

test "a refused publication keeps the claim, and uses no number" {
  var machine = Machine.new(10)
  (capture, preview) = (machine.spawn(), machine.spawn())
  feed = machine.open_feed(capture, 2, 5000)
  expect machine.publish(capture, feed) fails :not_claimed
  expect machine.claim_frame(preview, feed) fails :not_the_producer
  _ = machine.claim_frame(capture, feed)
  expect machine.publish(capture, feed, each(-1, 0)) fails :bad_size
  expect machine.publish(capture, feed, 5001) fails :past_the_end
  expect machine.publish(preview, feed) fails :not_the_producer
  expect machine.close_feed(preview, feed) fails :not_the_producer
  expect machine.frames(preview, feed) fails :not_the_producer
  expect machine.publish(capture, feed, 5000) == 0
}

test "closing one feed frees its frames, and an exit closes the rest" {
  var machine = Machine.new(10)
  capture = machine.spawn()
  (video, sound) = (machine.open_feed(capture, 2, 10_000), machine.open_feed(capture, 2, 100))
  frame = machine.claim_frame(capture, video)
  machine.close_feed(capture, video)
  expect machine.free_pages() == 8 and machine.read(capture, frame) fails :unmapped
  expect machine.claim_frame(capture, video) fails :closed
  expect machine.publish(capture, video) fails :closed
  expect machine.close_feed(capture, video) fails :closed
  expect machine.open_feed(capture, 2, 10_000) != video

  _ = machine.claim_frame(capture, sound)
  machine.exit(capture)
  expect machine.free_pages() == 10
  expect machine.claim_frame(capture, sound) fails :exited
  expect machine.open_feed(capture, 2, 100) fails :exited
}
