// A feed, as its subscribers see it.
import pagelend { Counts, Order }
import ./scene { Scene }

test "a subscription uses its limit of the room, until it ends" {
  var scene = Scene.new(4)
  (capture, preview, feed) = (scene.capture, scene.preview, scene.feed)
  edit machine = scene.machine
  order = each(Order.all)
  expect machine.subscribe(preview, feed, order, each(-1, 0)) fails :bad_limit
  expect machine.subscribe(preview, feed, order, each(4, Int.max_value())) fails :no_room
  expect machine.counts(preview, feed) fails :not_subscribed
  expect machine.take_frame(preview, feed) fails :not_subscribed
  expect machine.unsubscribe(preview, feed) fails :not_subscribed
  expect machine.room(feed) == 3

  machine.subscribe(preview, feed, order, 2)
  expect machine.subscribe(preview, feed, order, 1) fails :already_subscribed
  machine.subscribe(capture, feed, order, 1)
  expect machine.room(feed) == 0
  machine.unsubscribe(capture, feed)
  expect machine.room(feed) == 1
  machine.exit(preview)
  expect machine.room(feed) == 3
  expect machine.subscribe(preview, feed, order, 1) fails :exited

  machine.close_feed(capture, feed)
  expect machine.subscribe(capture, feed, order, 1) fails :closed
  expect machine.room(feed) fails :closed
}

test "a subscription from the latest frame is refused like any other" {
  var scene = Scene.new(4)
  _ = scene.publish(0)
  (preview, feed, order) = (scene.preview, scene.feed, each(Order.all))
  edit machine = scene.machine
  expect machine.subscribe(preview, feed, order, 0, from_latest: true) fails :bad_limit
  expect machine.subscribe(preview, feed, order, 4, from_latest: true) fails :no_room
  machine.subscribe(preview, feed, order, 2)
  expect machine.subscribe(preview, feed, order, 1, from_latest: true) fails :already_subscribed
  expect machine.take_frame(preview, feed) == :nothing_yet
  machine.exit(preview)
  expect machine.subscribe(preview, feed, order, 1, from_latest: true) fails :exited
}

test "claims pass the frames that are waiting, and those that don't fit are missed" {
  (order, claims, counts) = each(
    (Order.in_order, [1, 2, 3, 0, 3, 0], Counts { waiting: 2, held: 0, missed: 4 }),
    (Order.newest, [1, 2, 3, 0, 1, 2], Counts { waiting: 1, held: 0, missed: 5 }),
  )

  var scene = Scene.new(4)
  _ = scene.publish(0)
  scene.machine.subscribe(scene.preview, scene.feed, order, 2)
  before = scene.machine.work
  for at, expected in claims { expect scene.publish(1 + at) == expected }
  expect scene.counts(scene.preview) == counts
  work = scene.machine.work.since(before)
  expect (work.copied_bytes, work.zeroed_bytes, work.page_edits) == (0, 0, 0)

  // Leaving drops what was waiting.
  scene.machine.unsubscribe(scene.preview, scene.feed)
  expect Set.of(List.filled_by(4, at => scene.publish(7 + at))).size == 4
}

test "a closed feed's frames stay for as long as they wait for anyone" {
  var scene = Scene.new(5)
  (capture, preview, feed) = (scene.capture, scene.preview, scene.feed)
  scene.machine.subscribe(preview, feed, :in_order, 3)
  scene.machine.subscribe(capture, feed, :newest, 1)
  for number in 0..3 { _ = scene.publish(number) }

  edit machine = scene.machine
  frames = machine.frames(capture, feed)
  machine.close_feed(capture, feed)
  for frame in frames { expect machine.read(capture, frame) fails :unmapped }
  expect machine.free_pages() == 94 and machine.counts(preview, feed).waiting == 3
  machine.exit(preview)
  expect machine.free_pages() == 98
  if each(true, false) { machine.exit(capture) } else { machine.unsubscribe(capture, feed) }
  expect machine.free_pages() == 100
}

test "a frame is held until its whole loan has ended" {
  var scene = Scene.new(2)
  (preview, writer) = (scene.preview, scene.machine.spawn())
  scene.machine.subscribe(preview, scene.feed, each(Order.all), 1)
  expect scene.machine.take_frame(preview, scene.feed) == :nothing_yet
  _ = scene.publish(0)
  loan = scene.borrow(preview, 0)
  expect scene.machine.write(preview, loan.address, [1]) fails :borrowed
  onward = scene.machine.lend(preview, writer, loan.part(0, 1)).buffer
  scene.machine.release(preview, loan)
  for number in 1..=3 { expect scene.publish(number) == 1 }
  expect scene.counts(preview) == Counts { waiting: 0, held: 1, missed: 3 }

  scene.machine.release(writer, onward)
  expect scene.counts(preview).held == 0 and scene.publish(4) == 0
}

test "a frame from an earlier subscription uses the room, and not the new limit" {
  var scene = Scene.new(3)
  (preview, feed) = (scene.preview, scene.feed)
  scene.machine.subscribe(preview, feed, :in_order, 2)
  _ = scene.publish(0)
  earlier = scene.borrow(preview, 0)
  scene.machine.unsubscribe(preview, feed)
  expect scene.room() == 1

  scene.machine.subscribe(preview, feed, :in_order, 1)
  _ = scene.publish(1)
  later = scene.borrow(preview, 1)
  scene.machine.release(preview, earlier)
  expect scene.room() == 1 and scene.counts(preview).held == 1
  scene.machine.release(preview, later)
  expect scene.room() == 1 and scene.counts(preview).held == 0
}

test "subscribers that leave holding the same frame keep one of the room each" {
  var scene = Scene.new(3)
  (preview, other, feed) = (scene.preview, scene.machine.spawn(), scene.feed)
  for process in [preview, other] { scene.machine.subscribe(process, feed, :in_order, 1) }
  _ = scene.publish(0)
  for process in [preview, other] {
    expect scene.machine.take_frame(process, feed) is :frame(0, _)
    scene.machine.unsubscribe(process, feed)
  }

  expect scene.room() == 0
  scene.machine.exit(preview)
  expect scene.room() == 1
  scene.machine.exit(other)
  expect scene.room() == 2
}

test "a loan outlasts its feed" {
  var scene = Scene.new(3)
  (preview, feed) = (scene.preview, scene.feed)
  scene.machine.subscribe(preview, feed, :newest, 1)
  frame = scene.machine.claim_frame(scene.capture, feed)
  scene.machine.write(scene.capture, frame.address, "pixels")
  _ = scene.machine.publish(scene.capture, feed, 6)
  scene.machine.exit(scene.capture)

  edit machine = scene.machine
  :frame(0, loan) = machine.take_frame(preview, feed) else panic("the frame is waiting")
  for _ in 0..2 { expect machine.take_frame(preview, feed) == :ended }
  machine.unsubscribe(preview, feed)
  expect machine.read(preview, loan.buffer) == "pixels".bytes and machine.free_pages() == 97
  machine.release(preview, loan.buffer)
  expect machine.free_pages() == 100
}

test "a process can start again from a frame that it still holds" {
  var scene = Scene.new(3)
  (preview, feed, order) = (scene.preview, scene.feed, each(Order.all))
  _ = scene.publish(0)
  scene.start_from_latest(preview, order, 2)
  earlier = scene.borrow(preview, 0)
  scene.machine.unsubscribe(preview, feed)
  scene.start_from_latest(preview, order, 1)
  expect scene.counts(preview) == Counts { waiting: 1, held: 0, missed: 0 }
  later = scene.borrow(preview, 0)

  // The loans have the same number, but the earlier uses the room and the later the limit.
  (first, second, room, held) = each((earlier, later, 1, 1), (later, earlier, 0, 0))
  scene.machine.release(preview, first)
  expect scene.room() == room and scene.counts(preview).held == held
  scene.machine.release(preview, second)
  expect scene.room() == 1 and scene.counts(preview).held == 0
}

test "a subscriber can start from the latest frame while another is claimed" {
  var scene = Scene.new(2)
  (capture, preview, feed) = (scene.capture, scene.preview, scene.feed)
  edit machine = scene.machine
  machine.write(capture, machine.claim_frame(capture, feed).address, "slide")
  _ = machine.publish(capture, feed, 5)
  machine.write(capture, machine.claim_frame(capture, feed).address, "draft")
  expect machine.publish(capture, feed, 0) fails :bad_size

  machine.subscribe(preview, feed, each(Order.all), 1, from_latest: true)
  :frame(0, loan) = machine.take_frame(preview, feed) else panic("the slide is waiting")
  expect machine.read(preview, loan.buffer) == "slide".bytes
}

test "a subscriber starts from the next frame if the latest has been claimed again" {
  var scene = Scene.new(2)
  (capture, preview, feed) = (scene.capture, scene.preview, scene.feed)
  stalled = scene.machine.spawn()
  scene.machine.subscribe(stalled, feed, :in_order, 1)
  for number in [0, 1] { expect scene.publish(number) == number }

  edit machine = scene.machine
  frame = machine.claim_frame(capture, feed)
  expect frame == machine.frames(capture, feed)[1]
  if each(true, false) { machine.write(capture, frame.address, "draft") }
  machine.exit(stalled)
  machine.subscribe(preview, feed, each(Order.all), 1, from_latest: true)
  expect machine.counts(preview, feed) == Counts { waiting: 0, held: 0, missed: 0 }
  expect machine.take_frame(preview, feed) == :nothing_yet

  expect machine.claim_frame(capture, feed) == frame
  machine.write(capture, frame.address, "slide")
  _ = machine.publish(capture, feed, 5)
  :frame(2, loan) = machine.take_frame(preview, feed) else panic("the slide is waiting")
  expect machine.read(preview, loan.buffer) == "slide".bytes
}
