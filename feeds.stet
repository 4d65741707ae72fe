part of pagelend

// A feed runs a ring of frames for its producer. Each frame is an ordinary buffer of the
// producer's, which is read-only unless it's claimed.

// Names a feed of the machine that opened it. It's never used again for another.
pub type Feed { id: FeedId }

Feed is Equal

pub type Order = subscription.Order

// A subscriber's counts of frames. One is held from when it's taken until that whole loan has
// ended.
pub data Counts { waiting: Size, held: Size, missed: Count }

// What a subscriber gets when it takes. A frame comes with its publication's number.
pub type Delivery = frame(Count, Transfer) | nothing_yet | ended

// Opens a feed of two or more frames of zeros, each on its own pages.
pub fn Machine.open_feed(edit self, producer: Process, frames: Int, frame_size: Int) -> Feed
    fails Refusal {
  if not @spaces.has(producer.id) { fail :exited }
  if frames < 2 { fail :too_few_frames }
  if frame_size <= 0 { fail :bad_size }
  if frames > @memory.free_pages / pages_for(frame_size) { fail :out_of_memory }

  var ids = List<MappingId>()
  for _ in 0..frames {
    id = @add_zeros(producer, frame_size)
    _ = @open(producer, id, :read_only)
    ids.push(id)
  }

  feed = @rings.open(producer.id, ids)
  for frame, id in ids { @mappings[id].role = :frame(Place { feed, frame }) }
  Feed { id: feed }
}

// Returns where the producer has the frames, in their order round the ring.
pub fn Machine.frames(self, producer: Process, feed: Feed) -> List<Buffer> fails Refusal {
  @check_producer(producer, feed)
  @rings.at(feed.id).mappings.map(id => buffer_of(@mappings[id]))
}

// Lets the producer write to the next frame round the ring that's neither waiting nor held, with
// its bytes as they were. Until that's published, this returns the same one.
pub fn Machine.claim_frame(edit self, producer: Process, feed: Feed) -> Buffer fails Refusal {
  @check_producer(producer, feed)
  frame = @rings.claim_frame(feed.id)
  edit held = @mappings[@rings.at(feed.id).mappings[frame]]
  if held.table.access == :read_only { held.table.set_access(:read_write, edit @work) }
  buffer_of(held)
}

// Publishes the claimed frame, or just its first `size` bytes, and returns the publication's
// number.
pub fn Machine.publish(edit self, producer: Process, feed: Feed, size: Int? = none) -> Count
    fails Refusal {
  @check_producer(producer, feed)
  frame = @rings.at(feed.id).claimed else fail :not_claimed
  edit held = @mappings[@rings.at(feed.id).mappings[frame]]
  published = size else held.bytes.size()
  if published <= 0 { fail :bad_size }
  if published > held.bytes.size() { fail :past_the_end }

  held.table.set_access(:read_only, edit @work)
  @rings.publish(feed.id, published)
}

// Ends a feed. The producer can no longer reach its frames, and each is freed as soon as it's
// neither waiting nor held.
pub fn Machine.close_feed(edit self, producer: Process, feed: Feed) fails Refusal {
  @check_producer(producer, feed)
  @end_feed(producer, feed.id)
}

// Has later publications wait for a process, while it has fewer frames than its limit. That uses as
// much of the feed's room.
pub fn Machine.subscribe(edit self, subscriber: Process, feed: Feed, order: Order, limit: Int)
    fails Refusal {
  if not @spaces.has(subscriber.id) { fail :exited }
  room = @room(feed)
  if @rings.subscription(feed.id, subscriber.id) is not none { fail :already_subscribed }
  if limit < 1 { fail :bad_limit }
  if limit > room { fail :no_room }
  @rings.subscribe(feed.id, subscriber.id, order, limit)
}

// Lends a subscriber its oldest waiting frame. If there's too little memory, that goes on waiting.
pub fn Machine.take_frame(edit self, subscriber: Process, feed: Feed) -> Delivery fails Refusal {
  @check_subscriber(subscriber, feed)
  ring = @rings.at(feed.id)
  oldest = ring.subscriptions[subscriber.id.serial].waiting.first() else {
    return if ring.is_closed { :ended } else { :nothing_yet }
  }

  source = ring.mappings[oldest.frame]
  plan = @plan(source, Span { start: 0, end: oldest.size }, subscriber, none)

  before = @work
  target = @deliver(source, Process { id: ring.producer }, subscriber, plan)
  @start_loan(source, target, plan)
  shown = @open(subscriber, target, :read_only)
  taken = @rings.hold_oldest(feed.id, subscriber.id)
  hold = Hold { feed: feed.id, subscriber: subscriber.id.serial, taken }
  @mappings[target].role = :taken(Box.of(hold))
  if not @rings.keeps(Place { feed: feed.id, frame: taken.frame }) {
    @mappings[source].role = :ordinary
  }

  :frame(taken.number, Transfer { buffer: shown, method: plan.method, work: @work.since(before) })
}

// Ends a subscription, and drops its waiting frames. Each frame that it still holds goes on using
// one of the feed's room, until that loan ends.
pub fn Machine.unsubscribe(edit self, subscriber: Process, feed: Feed) fails Refusal {
  @check_subscriber(subscriber, feed)
  @end_subscription(subscriber, feed.id)
}

// Returns how much of an open feed is left for the limits of new subscriptions.
pub fn Machine.room(self, feed: Feed) -> Size fails Refusal {
  if not @rings.is_open(feed.id) { fail :closed }
  @rings.at(feed.id).room
}

pub fn Machine.counts(self, subscriber: Process, feed: Feed) -> Counts fails Refusal {
  @check_subscriber(subscriber, feed)
  found = @rings.at(feed.id).subscriptions[subscriber.id.serial]
  Counts { waiting: found.waiting.size, held: found.held, missed: found.missed }
}

fn Machine.check_producer(self, process: Process, feed: Feed) fails Refusal {
  if not @spaces.has(process.id) { fail :exited }
  if not @rings.is_open(feed.id) { fail :closed }
  if @rings.at(feed.id).producer != process.id { fail :not_the_producer }
}

fn Machine.check_subscriber(self, process: Process, feed: Feed) fails Refusal {
  if not @spaces.has(process.id) { fail :exited }
  if @rings.subscription(feed.id, process.id) is none { fail :not_subscribed }
}

fn Machine.end_feed(edit self, producer: Process, feed: FeedId) {
  ids = copy @rings.at(feed).mappings
  @rings.close(feed)
  for frame, id in ids {
    if not @rings.keeps(Place { feed, frame }) { @mappings[id].role = :ordinary }
  }

  for id in ids { @close(producer, id) }
}

fn Machine.end_subscription(edit self, subscriber: Process, feed: FeedId) {
  while @rings.drop_oldest(feed, subscriber.id) is some(frame) {
    if @rings.keeps(Place { feed, frame }) { continue }
    id = @rings.at(feed).mappings[frame]
    @mappings[id].role = :ordinary
    @retire_unneeded(id)
  }

  @rings.unsubscribe(feed, subscriber.id)
}

fn Machine.leave_feeds(edit self, process: Process) {
  for feed in @rings.feeds_of(process.id) {
    if @rings.subscription(feed, process.id) is not none { @end_subscription(process, feed) }
    if @rings.is_open(feed) and @rings.at(feed).producer == process.id { @end_feed(process, feed) }
  }
}
