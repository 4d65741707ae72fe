// Capture feeds 1080p frames to a recorder and a preview, with the default costs.
import pagelend { Buffer, Counts }
import ./helpers { zeros }
import ./scene { Scene }

const frame_size = 6_220_800

// Capture has published some frames to a feed of six, and nobody has subscribed.
fn unwatched(published: Size) -> Scene {
  var scene = Scene.new(6, frame_size, pages: 20_000)
  for number in 0..published { _ = scene.publish(number) }
  scene
}

// The recorder and the preview have subscribed, and nothing has been published.
fn watched() -> Scene {
  var scene = unwatched(0)
  expect scene.room() == 5
  scene.machine.subscribe(scene.recorder, scene.feed, :in_order, 3)
  scene.machine.subscribe(scene.preview, scene.feed, :newest, 2)
  scene
}

test "a feed has only so much room, and the machine only so much memory" {
  var scene = watched()
  expect scene.machine.free_pages() == 10_886 and scene.room() == 0
  third = scene.machine.spawn()
  expect scene.machine.subscribe(third, scene.feed, :in_order, 1) fails :no_room
  expect scene.machine.open_feed(scene.capture, 8, frame_size) fails :out_of_memory
  expect scene.machine.free_pages() == 10_886
}

test "a stalled recorder costs the preview nothing" {
  var scene = watched()
  (recorder, preview) = (scene.recorder, scene.preview)
  for number in 0..100 {
    position = scene.publish(number)
    if number < 8 { expect position == [0, 1, 2, 3, 4, 5, 3, 4][number] }
    scene.borrow_and_return(preview, number)
  }

  expect scene.counts(recorder) == Counts { waiting: 3, held: 0, missed: 97 }
  loans = List.filled_by(3, number => scene.borrow(recorder, number))
  expect scene.machine.take_frame(recorder, scene.feed) == :nothing_yet
  scene.machine.release(recorder, loans[0])
  _ = scene.publish(100)
  _ = scene.borrow(recorder, 100)
}

test "a preview gets the newest frame, while it's under its limit" {
  var scene = watched()
  preview = scene.preview
  _ = scene.publish(0)
  first = scene.borrow(preview, 0)
  for number in 1..=9 { _ = scene.publish(number) }
  expect scene.counts(preview) == Counts { waiting: 1, held: 1, missed: 8 }
  _ = scene.borrow(preview, 9)
  _ = scene.publish(10)
  expect scene.counts(preview) == Counts { waiting: 0, held: 2, missed: 9 }
  scene.machine.release(preview, first)
  _ = scene.publish(11)
  _ = scene.borrow(preview, 11)
}

test "a subscriber sees only the bytes that were published" {
  var scene = watched()
  (capture, recorder, feed) = (scene.capture, scene.recorder, scene.feed)
  edit machine = scene.machine
  frame = machine.claim_frame(capture, feed)
  expect machine.claim_frame(capture, feed) == frame
  ones = List.filled(frame_size, u8(1))
  machine.write(capture, frame.address, ones)
  _ = machine.publish(capture, feed, 100_000)

  expect machine.read(capture, frame) == ones
  expect machine.write(capture, frame.address, [2]) fails :not_claimed
  expect machine.lend(capture, recorder, frame) fails :in_a_feed
  expect machine.give(capture, recorder, frame) fails :in_a_feed
  expect machine.release(capture, frame) fails :in_a_feed
  expect machine.publish(capture, feed) fails :not_claimed

  :frame(0, loan) = machine.take_frame(recorder, feed) else panic("the frame is waiting")
  expect (loan.method, loan.work.copied_bytes) == (:remapping, 1696)
  address = loan.buffer.address
  expect machine.read(recorder, Buffer { address, size: 102_400 }) == ones[..100_000] + zeros(2400)
  expect machine.read(recorder, Buffer { address: address + 102_400, size: 1 }) fails :unmapped
}

test "a frame that was lent onward keeps some room, after its subscriber has exited" {
  var scene = watched()
  (recorder, writer) = (scene.recorder, scene.machine.spawn())
  _ = scene.publish(0)
  taken = scene.borrow(recorder, 0)
  onward = scene.machine.lend(recorder, writer, taken).buffer
  scene.machine.exit(recorder)
  expect scene.room() == 2
  expect scene.machine.subscribe(writer, scene.feed, :in_order, 3) fails :no_room

  for number in 1..=50 { _ = scene.publish(number) }
  expect scene.machine.read(writer, onward.part(0, 1)) == [0]
  scene.machine.release(writer, onward)
  expect scene.room() == 3
}

test "subscribers can take what's waiting once capture has exited" {
  var scene = watched()
  (recorder, preview) = (scene.recorder, scene.preview)
  for number in 0..3 { _ = scene.publish(number) }
  scene.machine.exit(scene.capture)
  expect scene.machine.free_pages() == 15_443
  for number in 0..3 { scene.borrow_and_return(recorder, number) }
  expect scene.machine.take_frame(recorder, scene.feed) == :ended
  expect scene.machine.free_pages() == 18_481
  scene.machine.unsubscribe(preview, scene.feed)
  expect scene.machine.free_pages() == 20_000
}

test "a feed settles down" {
  var scene = watched()
  (recorder, preview) = (scene.recorder, scene.preview)
  var recording: Buffer? = none
  for number in 0..48 {
    before = scene.machine.work
    _ = scene.publish(number)
    scene.borrow_and_return(preview, number)
    previous = replace(edit recording, scene.borrow(recorder, number))
    if previous is some(finished) { scene.machine.release(recorder, finished) }

    work = scene.machine.work.since(before)
    if number >= 24 {
      expect (work.copied_bytes, work.zeroed_bytes, work.page_edits) == (6144, 2048, 0)
    }
  }
}

test "a frame goes on waiting if there's no memory to take it" {
  var scene = Scene.new(2, frame_size, pages: 3039)
  (recorder, other) = (scene.recorder, scene.preview)
  scene.machine.subscribe(recorder, scene.feed, :in_order, 1)
  byte = scene.machine.allocate(other, 1)
  _ = scene.publish(0)
  expect scene.machine.take_frame(recorder, scene.feed) fails :out_of_memory
  expect scene.counts(recorder) == Counts { waiting: 1, held: 0, missed: 0 }
  scene.machine.release(other, byte)
  _ = scene.borrow(recorder, 0)
}

test "the latest frame waits for a new subscriber that asks for it, at no cost" {
  var scene = unwatched(8)
  (recorder, preview) = (scene.recorder, scene.preview)
  before = scene.machine.work
  scene.start_from_latest(preview, :newest, 2)
  expect scene.counts(preview) == Counts { waiting: 1, held: 0, missed: 0 }
  expect scene.room() == 3 and scene.machine.free_pages() == 10_886
  expect scene.machine.work == before

  scene.machine.subscribe(recorder, scene.feed, :in_order, 3)
  expect scene.machine.take_frame(recorder, scene.feed) == :nothing_yet
  _ = scene.borrow(preview, 7)
  expect scene.machine.take_frame(preview, scene.feed) == :nothing_yet
  _ = scene.publish(8)
  for subscriber in [preview, recorder] { _ = scene.borrow(subscriber, 8) }
}

test "there's no latest frame until one is published" {
  var scene = unwatched(0)
  preview = scene.preview
  scene.start_from_latest(preview, :newest, 2)
  expect scene.counts(preview) == Counts { waiting: 0, held: 0, missed: 0 }
  expect scene.machine.take_frame(preview, scene.feed) == :nothing_yet
  _ = scene.publish(0)
  _ = scene.borrow(preview, 0)
}

test "claims pass the frame that a recorder started from, which counts toward its limit" {
  var scene = unwatched(8)
  recorder = scene.recorder
  scene.start_from_latest(recorder, :in_order, 2)
  for at, position in [2, 3, 4, 5, 0, 3, 4, 5] { expect scene.publish(8 + at) == position }
  expect scene.counts(recorder) == Counts { waiting: 2, held: 0, missed: 7 }
  for number in [7, 8] { _ = scene.borrow(recorder, number) }
}

test "a later frame displaces the one that a preview started from" {
  var scene = unwatched(8)
  preview = scene.preview
  scene.start_from_latest(preview, :newest, 1)
  _ = scene.publish(8)
  expect scene.counts(preview) == Counts { waiting: 1, held: 0, missed: 1 }
  _ = scene.borrow(preview, 8)
}

test "the latest frame has the length that was published" {
  var scene = unwatched(0)
  (capture, preview, feed) = (scene.capture, scene.preview, scene.feed)
  edit machine = scene.machine
  frame = machine.claim_frame(capture, feed)
  ones = List.filled(frame_size, u8(1))
  machine.write(capture, frame.address, ones)
  _ = machine.publish(capture, feed, 100_000)

  machine.subscribe(preview, feed, :newest, 2, from_latest: true)
  :frame(0, loan) = machine.take_frame(preview, feed) else panic("the frame is waiting")
  expect (loan.method, loan.work.copied_bytes) == (:remapping, 1696)
  address = loan.buffer.address
  expect machine.read(preview, Buffer { address, size: 102_400 }) == ones[..100_000] + zeros(2400)
  expect machine.read(preview, Buffer { address: address + 102_400, size: 1 }) fails :unmapped
}

test "a preview needs room to start from a frame that the recorder missed" {
  var scene = unwatched(0)
  (recorder, preview) = (scene.recorder, scene.preview)
  scene.machine.subscribe(recorder, scene.feed, :in_order, 3)
  for number in 0..10 { _ = scene.publish(number) }
  expect scene.start_from_latest(preview, :newest, 3) fails :no_room
  expect scene.room() == 2
  scene.start_from_latest(preview, :newest, 2)
  _ = scene.borrow(preview, 9)
  expect scene.counts(recorder) == Counts { waiting: 3, held: 0, missed: 7 }
}

test "the frame that a preview started from can be taken once capture has exited" {
  var scene = unwatched(3)
  (recorder, preview) = (scene.recorder, scene.preview)
  scene.start_from_latest(preview, :newest, 2)
  scene.machine.exit(scene.capture)
  expect scene.machine.free_pages() == 18_481
  expect scene.start_from_latest(recorder, :in_order, 1) fails :closed
  scene.borrow_and_return(preview, 2)
  expect scene.machine.take_frame(preview, scene.feed) == :ended
  expect scene.machine.free_pages() == 20_000
}

test "a preview that missed a frame at its limit gets it by subscribing again" {
  var scene = Scene.new(3, frame_size, pages: 65_536)
  (preview, feed) = (scene.preview, scene.feed)
  scene.machine.subscribe(preview, feed, :newest, 1)
  _ = scene.publish(0)
  first = scene.borrow(preview, 0)
  _ = scene.publish(1)
  scene.machine.release(preview, first)
  expect scene.machine.take_frame(preview, feed) == :nothing_yet
  expect scene.counts(preview) == Counts { waiting: 0, held: 0, missed: 1 }

  scene.machine.unsubscribe(preview, feed)
  scene.start_from_latest(preview, :newest, 1)
  expect scene.counts(preview) == Counts { waiting: 1, held: 0, missed: 0 }
  _ = scene.borrow(preview, 1)
}

test "a recorder that's told that the feed has ended has its counts until it leaves" {
  var scene = Scene.new(3, frame_size, pages: 65_536)
  (recorder, feed) = (scene.recorder, scene.feed)
  scene.machine.subscribe(recorder, feed, :in_order, 2)
  for number in 0..5 { _ = scene.publish(number) }
  scene.machine.close_feed(scene.capture, feed)
  for number in 0..2 { _ = scene.borrow(recorder, number) }
  expect scene.machine.take_frame(recorder, feed) == :ended
  expect scene.counts(recorder) == Counts { waiting: 0, held: 2, missed: 3 }

  scene.machine.unsubscribe(recorder, feed)
  expect scene.counts(recorder) fails :not_subscribed
  expect scene.machine.free_pages() == 62_496
}
