part of pagelend

// A feed runs a ring of frames for its producer. Each frame is an ordinary buffer of the
// producer's, which is read-only unless it's claimed.

// Names a feed of the machine that opened it. It's never used again for another.
pub type Feed { id: FeedId }

Feed is Equal

pub type Order = subscription.Order

// A subscriber's counts of frames. One is held from when it's taken until that whole loan has
// ended.
pub data Counts { waiting: Size, held: Size, missed: Count }

// What a subscriber gets when it takes. A frame comes with its publication's number.
pub type Delivery = frame(Count, Transfer) | nothing_yet | ended

// Opens a feed of two or more frames of zeros, each on its own pages.
pub fn Machine.open_feed(edit self, producer: Process, frames: Int, frame_size: Int) -> Feed
    fails Refusal {
  claim if fails { identical(self, old self) }
  claim changes_nothing(@mappings, @memory, old @mappings, old @memory)
    and only_closes(@mappings, old @mappings, none)

  claim if succeeds {
    ring = @rings.at(result.id)
    ring.mappings.size == frames and ring.room == frames - 1 and every id in ring.mappings {
      @mappings[id].bytes.size() == frame_size and @mappings[id].is_zeros(@memory)
    }
  }

  if not @spaces.has(producer.id) { fail :exited }
  if frames < 2 { fail :too_few_frames }
  if frame_size <= 0 { fail :bad_size }
  if frames > @memory.free_pages / pages_for(frame_size) { fail :out_of_memory }

  var ids = List<MappingId>()
  for count in 0..frames {
    invariant only_adds(@mappings, @memory, old @mappings, old @memory)
    invariant if nothing_is_lost(old @mappings, old @memory) { nothing_is_lost(@mappings, @memory) }
    invariant ids.size == count and every b in 0..count, a in 0..b { ids[a] != ids[b] }
    invariant every added in ids {
      @mappings.get(added) is some(held)
        and held.bytes.size() == frame_size
        and held.is_zeros(@memory)
    }

    invariant every added in ids {
      @mappings.get(added) is some(held)
        and held.table.access == :read_only
        and held.owner.serial == producer.id.serial
        and held.lender is none
        and not held.is_frame()
    }

    id = @add_zeros(producer, frame_size)
    _ = @open(producer, id, :read_only)
    ids.push(id)
  }

  feed = @rings.open(producer.id, ids)
  spec before = @mappings
  for frame, id in ids {
    invariant only_changes_roles(@mappings, before)
    invariant every at, done in ids[..frame] {
      @mappings[done].place() == Place { feed, frame: at }
    }

    invariant every other, held in @mappings {
      ids[..frame].has(other) or held.place() == before[other].place()
    }

    @mappings[id].role = :frame(Place { feed, frame })
  }

  Feed { id: feed }
}

// Returns where the producer has the frames, in their order round the ring.
pub fn Machine.frames(self, producer: Process, feed: Feed) -> List<Buffer> fails Refusal {
  @check_producer(producer, feed)
  @rings.at(feed.id).mappings.map(id => buffer_of(@mappings[id]))
}

// Lets the producer write to the next frame round the ring that's neither waiting nor held, with
// its bytes as they were. Until that's published, this returns the same one.
pub fn Machine.claim_frame(edit self, producer: Process, feed: Feed) -> Buffer fails Refusal {
  claim succeeds
    == (@spaces.has(producer.id)
      and (old @rings).is_open(feed.id)
      and (old @rings).at(feed.id).producer == producer.id)
  claim if fails { identical(self, old self) }
  claim changes_nothing(@mappings, @memory, old @mappings, old @memory)
    and only_closes(@mappings, old @mappings, none)

  claim @work.exceeds(old @work, 0, @work.directory_edits - old @work.directory_edits)
  claim if succeeds {
    before = (old @rings).at(feed.id)
    @rings.at(feed.id).claimed is some(frame)
      and (before.claimed == frame
        or (before.claimed is none and before.frames.is_next_idle(frame, before.next)))
      and result == buffer_of(@mappings[before.mappings[frame]])
  }

  @check_producer(producer, feed)
  frame = @rings.claim_frame(feed.id)
  prove (old @rings).kept(Place { feed: feed.id, frame }) is some(kept)
    and kept.mapping == @rings.at(feed.id).mappings[frame]
    and kept.producer is not none
  edit held = @mappings[@rings.at(feed.id).mappings[frame]]
  if held.table.access == :read_only { held.table.set_access(:read_write, edit @work) }
  buffer_of(held)
}

// Publishes the claimed frame, or just its first `size` bytes, and returns the publication's
// number.
pub fn Machine.publish(edit self, producer: Process, feed: Feed, size: Int? = none) -> Count
    fails Refusal {
  claim if fails { identical(self, old self) }
  claim changes_nothing(@mappings, @memory, old @mappings, old @memory)
    and only_closes(@mappings, old @mappings, none)

  claim @work.exceeds(old @work, 0, @work.directory_edits - old @work.directory_edits)
  claim if (old self).check_producer(producer, feed) succeeds
      and (old @rings).at(feed.id).claimed is some(frame) {
    before = (old @rings).at(feed.id)
    whole = (old @mappings)[before.mappings[frame]].bytes.size()
    if 0 < (size else whole) <= whole {
      succeeds
        and result == before.published
        and @rings.at(feed.id).follows(before, size else whole)
    } else {
      fails
    }
  } else {
    fails
  }

  @check_producer(producer, feed)
  frame = @rings.at(feed.id).claimed else fail :not_claimed
  prove @rings.kept(Place { feed: feed.id, frame }) is some(kept)
    and kept.mapping == @rings.at(feed.id).mappings[frame]
    and kept.is_claimed
  edit held = @mappings[@rings.at(feed.id).mappings[frame]]
  published = size else held.bytes.size()
  if published <= 0 { fail :bad_size }
  if published > held.bytes.size() { fail :past_the_end }

  held.table.set_access(:read_only, edit @work)
  @rings.publish(feed.id, published)
}

// Ends a feed. The producer can no longer reach its frames, and each is freed as soon as it's
// neither waiting nor held.
pub fn Machine.close_feed(edit self, producer: Process, feed: Feed) fails Refusal {
  claim if fails { identical(self, old self) }
  claim changes_nothing(@mappings, @memory, old @mappings, old @memory)
    and only_closes_own(@mappings, old @mappings, producer.id.serial)
  claim if succeeds {
    not @rings.is_open(feed.id) and every id in (old @rings).at(feed.id).mappings {
      not (@mappings.get(id) is some(held) and held.is_open())
    }
  }

  @check_producer(producer, feed)
  @end_feed(producer, feed.id)
}

// Has later publications wait for a process, while it has fewer frames than its limit. That uses as
// much of the feed's room. With `from_latest`, the most recent publication waits for it at once,
// unless the producer has claimed that frame again.
pub fn Machine.subscribe(
  edit self,
  subscriber: Process,
  feed: Feed,
  order: Order,
  limit: Int,
  from_latest: Bool = false,
) fails Refusal {
  claim succeeds
    == (@spaces.has(subscriber.id)
      and (old @rings).is_open(feed.id)
      and (old @rings).subscription(feed.id, subscriber.id) is none
      and 1 <= limit <= (old @rings).at(feed.id).room)
  claim if fails { identical(self, old self) }
  claim identical(self, Machine { ..old self, rings: @rings })
  claim every other: FeedId {
    other == feed.id or identical(@rings.all.get(other), (old @rings).all.get(other))
  }

  claim if succeeds {
    before = (old @rings).at(feed.id)
    @rings.subscription(feed.id, subscriber.id) is some(added)
      and (added.order, added.limit) == (order, limit)
      and @rings.at(feed.id).has_added(before, subscriber.id.serial, from_latest)
      and @rings.at(feed.id).room == before.room - limit
  }

  if not @spaces.has(subscriber.id) { fail :exited }
  room = @room(feed)
  if @rings.subscription(feed.id, subscriber.id) is not none { fail :already_subscribed }
  if limit < 1 { fail :bad_limit }
  if limit > room { fail :no_room }
  @rings.subscribe(feed.id, subscriber.id, order, limit, from_latest)
}

// Lends a subscriber its oldest waiting frame. If there's too little memory, that goes on waiting.
pub fn Machine.take_frame(edit self, subscriber: Process, feed: Feed) -> Delivery fails Refusal {
  claim if fails { identical(self, old self) }
  claim changes_nothing(@mappings, @memory, old @mappings, old @memory)
    and only_closes(@mappings, old @mappings, none)

  // The subscriber gets the oldest, with zeros around it, by the method with the cheapest estimate.
  claim if (old self).check_subscriber(subscriber, feed) succeeds {
    earlier = (old @rings).at(feed.id)
    subscribed = earlier.subscriptions[subscriber.id.serial]
    if subscribed.queue().first() is some(next) {
      frame = earlier.mappings[next.frame]
      sent = Span { start: 0, end: next.size }
      if (old self).facts(frame, sent, subscriber, none).cheapest(old @costs) is some(method) {
        succeeds
          and result is :frame(number, loan)
          and number == next.number
          and loan.method == method
          and @rings.at(feed.id).subscriptions[subscriber.id.serial].has_taken(subscribed, next)
          and @has_borrowed(subscriber, loan.buffer, old self, frame, sent)
      } else {
        fails
      }
    } else {
      succeeds
        and (if earlier.is_closed { result is :ended } else { result is :nothing_yet })
        and identical(self, old self)
    }
  }

  @check_subscriber(subscriber, feed)
  ring = @rings.at(feed.id)
  oldest = ring.subscriptions[subscriber.id.serial].waiting.first() else {
    return if ring.is_closed { :ended } else { :nothing_yet }
  }

  proof waiting_frame_is_kept(@rings, feed.id, subscriber.id.serial, 0)
  source = ring.mappings[oldest.frame]
  bytes = Span { start: 0, end: oldest.size }
  held = @mappings[source]
  if bytes.size() == 0 or not held.bytes.covers(bytes) or held.table.entries.has_hole_in(bytes) {
    panic("a frame has the bytes that were published")
  }

  plan = @plan(source, bytes, subscriber, none)

  before = @work
  target = @deliver(source, Process { id: ring.producer }, subscriber, plan)
  @start_loan(source, target, plan)
  shown = @open(subscriber, target, :read_only)
  prove changes_nothing(@mappings, @memory, old @mappings, old @memory)
    and loans_last(@mappings, old @mappings)
  number = @start_hold(subscriber, feed.id, target)
  :frame(number, Transfer { buffer: shown, method: plan.method, work: @work.since(before) })
}

// Counts a subscriber's oldest waiting frame as held by a loan, and returns its number.
inline fn Machine.start_hold(
  edit self,
  subscriber: Process,
  feed: FeedId,
  borrower: MappingId,
) -> Count {
  spec ring = (old @rings).at(feed)
  spec before = ring.subscriptions[subscriber.id.serial]
  spec queue = before.queue()
  proved require @rings.subscription(feed, subscriber.id) is not none and not queue.is_empty()
  proved require @mappings.get(borrower) is some(held)
    and held.lender is some(source)
    and ring.mappings.get(queue[0].frame) == source
  claim result == queue[0].number
    and @rings.at(feed).subscriptions[subscriber.id.serial].has_taken(before, queue[0])
  claim only_changes_roles(@mappings, old @mappings)
  claim if nothing_is_lost(old @mappings, @memory) { nothing_is_lost(@mappings, @memory) }

  taken = @rings.hold_oldest(feed, subscriber.id)
  hold = Hold {
    feed,
    subscriber: subscriber.id.serial,
    subscription: @rings.at(feed).subscriptions[subscriber.id.serial].id,
    frame: taken.frame,
  }

  @mappings[borrower].role = :taken(Box.of(hold))
  if not @rings.keeps(Place { feed, frame: taken.frame }) {
    @mappings[@rings.at(feed).mappings[taken.frame]].role = :ordinary
  }

  taken.number
}

// Ends a subscription, and drops its waiting frames. Each frame that it still holds goes on using
// one of the feed's room, until that loan ends.
pub fn Machine.unsubscribe(edit self, subscriber: Process, feed: Feed) fails Refusal {
  claim if fails { identical(self, old self) }
  claim changes_nothing(@mappings, @memory, old @mappings, old @memory)
    and only_closes(@mappings, old @mappings, none)
  claim if succeeds { @rings.subscription(feed.id, subscriber.id) is none }

  @check_subscriber(subscriber, feed)
  @end_subscription(subscriber, feed.id)
}

// Returns how much of an open feed is left for the limits of new subscriptions.
pub fn Machine.room(self, feed: Feed) -> Size fails Refusal {
  if not @rings.is_open(feed.id) { fail :closed }
  @rings.at(feed.id).room
}

pub fn Machine.counts(self, subscriber: Process, feed: Feed) -> Counts fails Refusal {
  @check_subscriber(subscriber, feed)
  found = @rings.at(feed.id).subscriptions[subscriber.id.serial]
  Counts { waiting: found.waiting.size, held: found.held, missed: found.missed }
}

fn Machine.check_producer(self, process: Process, feed: Feed) fails Refusal {
  if not @spaces.has(process.id) { fail :exited }
  if not @rings.is_open(feed.id) { fail :closed }
  if @rings.at(feed.id).producer != process.id { fail :not_the_producer }
}

fn Machine.check_subscriber(self, process: Process, feed: Feed) fails Refusal {
  if not @spaces.has(process.id) { fail :exited }
  if @rings.subscription(feed.id, process.id) is none { fail :not_subscribed }
}

fn Machine.end_feed(edit self, producer: Process, feed: FeedId) {
  proved require @rings.is_open(feed)
  claim only_lets_go(@mappings, @memory, old @mappings, old @memory)
  claim if all_are_needed(old @mappings, none) { all_are_needed(@mappings, none) }
  claim only_closes_own(@mappings, old @mappings, producer.id.serial)
  claim every id in (old @rings).at(feed).mappings { not @mappings[id].is_open() }
  claim not @rings.is_open(feed) and @rings.involves_no_more(old @rings)
  claim every serial: Int {
    if @rings.involves(feed, serial) { (old @rings).at(feed).subscriptions.has(serial) }
  }

  ids = copy @rings.at(feed).mappings
  @rings.close(feed)
  for frame, id in ids {
    invariant only_changes_roles(@mappings, old @mappings)
    invariant every other, before in old @mappings {
      @mappings[other].place()
        == if before.place() is some(place)
            and place.feed == feed
            and place.frame < frame
            and @rings.kept(place) is none {
              none
            } else {
              before.place()
            }
    }

    prove (old @rings).kept(Place { feed, frame }) is some(kept) and kept.mapping == id
    if not @rings.keeps(Place { feed, frame }) { @mappings[id].role = :ordinary }
  }

  spec closed = @rings
  for frame, id in ids {
    invariant only_lets_go(@mappings, @memory, old @mappings, old @memory)
    invariant @rings.keeps_alike(closed) and @rings.involves_no_more(closed)

    prove (old @rings).kept(Place { feed, frame }) is some(kept) and kept.mapping == id
    @close(producer, id)
  }
}

fn Machine.end_subscription(edit self, subscriber: Process, feed: FeedId) {
  claim only_lets_go(@mappings, @memory, old @mappings, old @memory)
  claim if all_are_needed(old @mappings, none) { all_are_needed(@mappings, none) }
  claim only_closes(@mappings, old @mappings, none)
  claim @rings.involves_no_more(old @rings) and @rings.subscription(feed, subscriber.id) is none

  while @rings.drop_oldest(feed, subscriber.id) is some(frame) {
    invariant only_lets_go(@mappings, @memory, old @mappings, old @memory)

    if @rings.keeps(Place { feed, frame }) { continue }
    id = @rings.at(feed).mappings[frame]
    @mappings[id].role = :ordinary
    @retire_unneeded(id)
  }

  @rings.unsubscribe(feed, subscriber.id)
}

fn Machine.leave_feeds(edit self, process: Process) {
  claim only_lets_go(@mappings, @memory, old @mappings, old @memory)
  claim if all_are_needed(old @mappings, none) { all_are_needed(@mappings, none) }
  claim only_closes_own(@mappings, old @mappings, process.id.serial)
  claim every feed: FeedId { not @rings.involves(feed, process.id.serial) }

  feeds = @rings.feeds_of(process.id)
  for at, feed in feeds {
    invariant only_lets_go(@mappings, @memory, old @mappings, old @memory)
    invariant every other: FeedId {
      if @rings.involves(other, process.id.serial) { feeds[at..].has(other) }
    }

    if @rings.subscription(feed, process.id) is not none { @end_subscription(process, feed) }
    if @rings.is_open(feed) and @rings.at(feed).producer.serial == process.id.serial {
      @end_feed(process, feed)
    }
  }
}
