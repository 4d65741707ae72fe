// A feed, as its subscribers see it.
import pagelend { Counts, Feed, Machine, Order, Process }

// The frames have two pages each.
data Studio { machine: Machine, capture: Process, viewer: Process, feed: Feed }

fn Studio.new(frames: Int) -> Studio {
  var machine = Machine.new(100)
  (capture, viewer) = (machine.spawn(), machine.spawn())
  feed = machine.open_feed(capture, frames, 5000)
  Studio { machine, capture, viewer, feed }
}

// Returns the position of the frame that was published.
fn Studio.publish(edit self) -> Int? {
  frame = @machine.claim_frame(@capture, @feed)
  _ = @machine.publish(@capture, @feed)
  @machine.frames(@capture, @feed).find(frame)
}

fn Studio.counts(self) -> Counts { @machine.counts(@viewer, @feed) }

test "a subscription uses its limit of the room, until it ends" {
  Studio { machine: fresh, capture, viewer, feed } = Studio.new(4)
  var machine = copy fresh
  order = each(Order.all)
  expect machine.subscribe(viewer, feed, order, each(-1, 0)) fails :bad_limit
  expect machine.subscribe(viewer, feed, order, each(4, Int.max_value())) fails :no_room
  expect machine.counts(viewer, feed) fails :not_subscribed
  expect machine.unsubscribe(viewer, feed) fails :not_subscribed
  expect machine.room(feed) == 3

  machine.subscribe(viewer, feed, order, 2)
  expect machine.subscribe(viewer, feed, order, 1) fails :already_subscribed
  machine.subscribe(capture, feed, order, 1)
  expect machine.room(feed) == 0
  machine.unsubscribe(capture, feed)
  expect machine.room(feed) == 1
  machine.exit(viewer)
  expect machine.room(feed) == 3
  expect machine.subscribe(viewer, feed, order, 1) fails :exited

  machine.close_feed(capture, feed)
  expect machine.subscribe(capture, feed, order, 1) fails :closed
  expect machine.room(feed) fails :closed
}

test "claims pass the frames that are waiting, and those that don't fit are missed" {
  (order, claims, counts) = each(
    (Order.in_order, [1, 2, 3, 0, 3, 0], Counts { waiting: 2, missed: 4 }),
    (Order.newest, [1, 2, 3, 0, 1, 2], Counts { waiting: 1, missed: 5 }),
  )

  var studio = Studio.new(4)
  _ = studio.publish()
  studio.machine.subscribe(studio.viewer, studio.feed, order, 2)
  before = studio.machine.work
  for expected in claims { expect studio.publish() == expected }
  expect studio.counts() == counts
  work = studio.machine.work.since(before)
  expect (work.copied_bytes, work.zeroed_bytes, work.page_edits) == (0, 0, 0)

  // Leaving drops what was waiting.
  studio.machine.unsubscribe(studio.viewer, studio.feed)
  expect Set.of(List.filled_by(4, _ => studio.publish())).size == 4
}

test "a closed feed's frames stay for as long as they wait for anyone" {
  var studio = Studio.new(5)
  (capture, viewer, feed) = (studio.capture, studio.viewer, studio.feed)
  studio.machine.subscribe(viewer, feed, :in_order, 3)
  studio.machine.subscribe(capture, feed, :newest, 1)
  for _ in 0..3 { _ = studio.publish() }

  edit machine = studio.machine
  frames = machine.frames(capture, feed)
  machine.close_feed(capture, feed)
  for frame in frames { expect machine.read(capture, frame) fails :unmapped }
  expect machine.free_pages() == 94 and machine.counts(viewer, feed).waiting == 3
  machine.exit(viewer)
  expect machine.free_pages() == 98
  if each(true, false) { machine.exit(capture) } else { machine.unsubscribe(capture, feed) }
  expect machine.free_pages() == 100
}
