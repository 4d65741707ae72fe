// A feed, as its subscribers see it.
import pagelend { Buffer, Counts, Feed, Machine, Order, Process }

// The frames have two pages each.
data Studio { machine: Machine, capture: Process, viewer: Process, feed: Feed }

fn Studio.new(frames: Int) -> Studio {
  var machine = Machine.new(100)
  (capture, viewer) = (machine.spawn(), machine.spawn())
  feed = machine.open_feed(capture, frames, 5000)
  Studio { machine, capture, viewer, feed }
}

// Returns the position of the frame that was published.
fn Studio.publish(edit self) -> Int? {
  frame = @machine.claim_frame(@capture, @feed)
  _ = @machine.publish(@capture, @feed)
  @machine.frames(@capture, @feed).find(frame)
}

fn Studio.borrow(edit self) -> Buffer {
  :frame(_, loan) = @machine.take_frame(@viewer, @feed) else panic("a frame is waiting")
  loan.buffer
}

fn Studio.counts(self) -> Counts { @machine.counts(@viewer, @feed) }

test "a subscription uses its limit of the room, until it ends" {
  var studio = Studio.new(4)
  (capture, viewer, feed) = (studio.capture, studio.viewer, studio.feed)
  edit machine = studio.machine
  order = each(Order.all)
  expect machine.subscribe(viewer, feed, order, each(-1, 0)) fails :bad_limit
  expect machine.subscribe(viewer, feed, order, each(4, Int.max_value())) fails :no_room
  expect machine.counts(viewer, feed) fails :not_subscribed
  expect machine.take_frame(viewer, feed) fails :not_subscribed
  expect machine.unsubscribe(viewer, feed) fails :not_subscribed
  expect machine.room(feed) == 3

  machine.subscribe(viewer, feed, order, 2)
  expect machine.subscribe(viewer, feed, order, 1) fails :already_subscribed
  machine.subscribe(capture, feed, order, 1)
  expect machine.room(feed) == 0
  machine.unsubscribe(capture, feed)
  expect machine.room(feed) == 1
  machine.exit(viewer)
  expect machine.room(feed) == 3
  expect machine.subscribe(viewer, feed, order, 1) fails :exited

  machine.close_feed(capture, feed)
  expect machine.subscribe(capture, feed, order, 1) fails :closed
  expect machine.room(feed) fails :closed
}

test "a subscription from the latest frame is refused like any other" {
  var studio = Studio.new(4)
  _ = studio.publish()
  (viewer, feed, order) = (studio.viewer, studio.feed, each(Order.all))
  edit machine = studio.machine
  expect machine.subscribe(viewer, feed, order, 0, from_latest: true) fails :bad_limit
  expect machine.subscribe(viewer, feed, order, 4, from_latest: true) fails :no_room
  machine.subscribe(viewer, feed, order, 2)
  expect machine.subscribe(viewer, feed, order, 1, from_latest: true) fails :already_subscribed
  expect machine.take_frame(viewer, feed) == :nothing_yet
  machine.exit(viewer)
  expect machine.subscribe(viewer, feed, order, 1, from_latest: true) fails :exited
}

test "claims pass the frames that are waiting, and those that don't fit are missed" {
  (order, claims, counts) = each(
    (Order.in_order, [1, 2, 3, 0, 3, 0], Counts { waiting: 2, held: 0, missed: 4 }),
    (Order.newest, [1, 2, 3, 0, 1, 2], Counts { waiting: 1, held: 0, missed: 5 }),
  )

  var studio = Studio.new(4)
  _ = studio.publish()
  studio.machine.subscribe(studio.viewer, studio.feed, order, 2)
  before = studio.machine.work
  for expected in claims { expect studio.publish() == expected }
  expect studio.counts() == counts
  work = studio.machine.work.since(before)
  expect (work.copied_bytes, work.zeroed_bytes, work.page_edits) == (0, 0, 0)

  // Leaving drops what was waiting.
  studio.machine.unsubscribe(studio.viewer, studio.feed)
  expect Set.of(List.filled_by(4, _ => studio.publish())).size == 4
}

test "a closed feed's frames stay for as long as they wait for anyone" {
  var studio = Studio.new(5)
  (capture, viewer, feed) = (studio.capture, studio.viewer, studio.feed)
  studio.machine.subscribe(viewer, feed, :in_order, 3)
  studio.machine.subscribe(capture, feed, :newest, 1)
  for _ in 0..3 { _ = studio.publish() }

  edit machine = studio.machine
  frames = machine.frames(capture, feed)
  machine.close_feed(capture, feed)
  for frame in frames { expect machine.read(capture, frame) fails :unmapped }
  expect machine.free_pages() == 94 and machine.counts(viewer, feed).waiting == 3
  machine.exit(viewer)
  expect machine.free_pages() == 98
  if each(true, false) { machine.exit(capture) } else { machine.unsubscribe(capture, feed) }
  expect machine.free_pages() == 100
}

test "a frame is held until its whole loan has ended" {
  var studio = Studio.new(2)
  (viewer, writer) = (studio.viewer, studio.machine.spawn())
  studio.machine.subscribe(viewer, studio.feed, each(Order.all), 1)
  expect studio.machine.take_frame(viewer, studio.feed) == :nothing_yet
  _ = studio.publish()
  loan = studio.borrow()
  expect studio.machine.write(viewer, loan.address, [1]) fails :borrowed
  onward = studio.machine.lend(viewer, writer, loan.part(0, 1)).buffer
  studio.machine.release(viewer, loan)
  for _ in 0..3 { expect studio.publish() == 1 }
  expect studio.counts() == Counts { waiting: 0, held: 1, missed: 3 }

  studio.machine.release(writer, onward)
  expect studio.counts().held == 0 and studio.publish() == 0
}

test "a frame from an earlier subscription uses the room, and not the new limit" {
  var studio = Studio.new(3)
  (viewer, feed) = (studio.viewer, studio.feed)
  studio.machine.subscribe(viewer, feed, :in_order, 2)
  _ = studio.publish()
  earlier = studio.borrow()
  studio.machine.unsubscribe(viewer, feed)
  expect studio.machine.room(feed) == 1

  studio.machine.subscribe(viewer, feed, :in_order, 1)
  _ = studio.publish()
  later = studio.borrow()
  studio.machine.release(viewer, earlier)
  expect studio.machine.room(feed) == 1 and studio.counts().held == 1
  studio.machine.release(viewer, later)
  expect studio.machine.room(feed) == 1 and studio.counts().held == 0
}

test "subscribers that leave holding the same frame keep one of the room each" {
  var studio = Studio.new(3)
  (viewer, other, feed) = (studio.viewer, studio.machine.spawn(), studio.feed)
  for process in [viewer, other] { studio.machine.subscribe(process, feed, :in_order, 1) }
  _ = studio.publish()
  for process in [viewer, other] {
    expect studio.machine.take_frame(process, feed) is :frame(0, _)
    studio.machine.unsubscribe(process, feed)
  }

  expect studio.machine.room(feed) == 0
  studio.machine.exit(viewer)
  expect studio.machine.room(feed) == 1
  studio.machine.exit(other)
  expect studio.machine.room(feed) == 2
}

test "a loan outlasts its feed" {
  var studio = Studio.new(3)
  (viewer, feed) = (studio.viewer, studio.feed)
  studio.machine.subscribe(viewer, feed, :newest, 1)
  frame = studio.machine.claim_frame(studio.capture, feed)
  studio.machine.write(studio.capture, frame.address, "pixels")
  _ = studio.machine.publish(studio.capture, feed, 6)
  studio.machine.exit(studio.capture)
  loan = studio.borrow()

  edit machine = studio.machine
  for _ in 0..2 { expect machine.take_frame(viewer, feed) == :ended }
  machine.unsubscribe(viewer, feed)
  expect machine.read(viewer, loan) == "pixels".bytes and machine.free_pages() == 97
  machine.release(viewer, loan)
  expect machine.free_pages() == 100
}

test "a process can start again from a frame that it still holds" {
  var studio = Studio.new(3)
  (viewer, feed, order) = (studio.viewer, studio.feed, each(Order.all))
  _ = studio.publish()
  studio.machine.subscribe(viewer, feed, order, 2, from_latest: true)
  earlier = studio.borrow()
  studio.machine.unsubscribe(viewer, feed)
  studio.machine.subscribe(viewer, feed, order, 1, from_latest: true)
  expect studio.counts() == Counts { waiting: 1, held: 0, missed: 0 }
  later = studio.borrow()

  // The loans have the same number, but the earlier uses the room and the later the limit.
  (first, second, room, held) = each((earlier, later, 1, 1), (later, earlier, 0, 0))
  studio.machine.release(viewer, first)
  expect studio.machine.room(feed) == room and studio.counts().held == held
  studio.machine.release(viewer, second)
  expect studio.machine.room(feed) == 1 and studio.counts().held == 0
}

test "a subscriber can start from the latest frame while another is claimed" {
  var studio = Studio.new(2)
  (capture, viewer, feed) = (studio.capture, studio.viewer, studio.feed)
  edit machine = studio.machine
  machine.write(capture, machine.claim_frame(capture, feed).address, "slide")
  _ = machine.publish(capture, feed, 5)
  machine.write(capture, machine.claim_frame(capture, feed).address, "draft")
  expect machine.publish(capture, feed, 0) fails :bad_size

  machine.subscribe(viewer, feed, each(Order.all), 1, from_latest: true)
  :frame(0, loan) = machine.take_frame(viewer, feed) else panic("the slide is waiting")
  expect machine.read(viewer, loan.buffer) == "slide".bytes
}

test "a subscriber starts from the next frame if the latest has been claimed again" {
  var studio = Studio.new(2)
  (capture, viewer, feed) = (studio.capture, studio.viewer, studio.feed)
  stalled = studio.machine.spawn()
  studio.machine.subscribe(stalled, feed, :in_order, 1)
  for position in [0, 1] { expect studio.publish() == position }

  edit machine = studio.machine
  frame = machine.claim_frame(capture, feed)
  expect frame == machine.frames(capture, feed)[1]
  if each(true, false) { machine.write(capture, frame.address, "draft") }
  machine.exit(stalled)
  machine.subscribe(viewer, feed, each(Order.all), 1, from_latest: true)
  expect machine.counts(viewer, feed) == Counts { waiting: 0, held: 0, missed: 0 }
  expect machine.take_frame(viewer, feed) == :nothing_yet

  expect machine.claim_frame(capture, feed) == frame
  machine.write(capture, frame.address, "slide")
  _ = machine.publish(capture, feed, 5)
  :frame(2, loan) = machine.take_frame(viewer, feed) else panic("the slide is waiting")
  expect machine.read(viewer, loan.buffer) == "slide".bytes
}
