// The machine's feeds, and which of them each process has a part in.
import ./mapping { MappingId }
import ./ring { Ring }
import ./space { SpaceId }
import ./subscription { Order, Publication, Subscription }

// It's never used again for another feed.
pub type FeedId = Int

// One of a feed's frames, by its position in the ring.
pub data Place { feed: FeedId, frame: Size }

// A frame that was taken by the subscriber with some serial number.
pub data Hold { feed: FeedId, subscriber: Int, taken: Publication }

pub type Rings {
  // A closed one stays until its last subscriber leaves.
  pub readonly all: Map<FeedId, Ring> = Map(),
  pub readonly by_process: Map<Int, Set<FeedId>> = Map(),  // By serial number. None is empty.
  next_id: FeedId = 1,
}

pub fn Rings.new() -> Rings { Rings {} }

pub fn Rings.at(self, feed: FeedId) -> read Ring { @all[feed] }

pub fn Rings.is_open(self, feed: FeedId) -> Bool {
  @all.get(feed) is some(ring) and not ring.is_closed
}

pub fn Rings.subscription(self, feed: FeedId, subscriber: SpaceId) -> read Subscription? {
  (try @all.get(feed)).subscriptions.get(subscriber.serial)
}

pub fn Rings.keeps(self, place: Place) -> Bool {
  @all.get(place.feed) is some(ring) and ring.keeps(place.frame)
}

// Lists the feeds that a process has a part in, oldest first.
pub fn Rings.feeds_of(self, process: SpaceId) -> List<FeedId> {
  feeds = @by_process.get(process.serial) else return []
  feeds.keys().sorted()
}

pub fn Rings.open(edit self, producer: SpaceId, take mappings: List<MappingId>) -> FeedId {
  feed = @next_id
  @next_id += 1
  @by_process.get_or_insert(producer.serial, Set()).add(feed)
  @all[feed] = Ring.new(producer, mappings)
  feed
}

pub fn Rings.subscribe(edit self, feed: FeedId, subscriber: SpaceId, order: Order, limit: Size) {
  @by_process.get_or_insert(subscriber.serial, Set()).add(feed)
  @all[feed].subscribe(subscriber.serial, order, limit)
}

pub fn Rings.claim_frame(edit self, feed: FeedId) -> Size { @all[feed].claim_frame() }

pub fn Rings.publish(edit self, feed: FeedId, size: Size) -> Int { @all[feed].publish(size) }

pub fn Rings.hold_oldest(edit self, feed: FeedId, subscriber: SpaceId) -> Publication {
  @all[feed].hold_oldest(subscriber.serial)
}

// A loan can outlast its feed.
pub fn Rings.end_hold(edit self, hold: Hold) {
  if edit @all.get(hold.feed) is some(ring) { ring.end_hold(hold.subscriber, hold.taken) }
}

pub fn Rings.drop_oldest(edit self, feed: FeedId, subscriber: SpaceId) -> Size? {
  @all[feed].drop_oldest(subscriber.serial)
}

pub fn Rings.unsubscribe(edit self, feed: FeedId, subscriber: SpaceId) {
  @all[feed].unsubscribe(subscriber.serial)
  @forget(feed, subscriber)
}

pub fn Rings.close(edit self, feed: FeedId) {
  @all[feed].close()
  @forget(feed, @all[feed].producer)
}

// Unlists a feed that a process has no more part in, and removes it if nobody has.
fn Rings.forget(edit self, feed: FeedId, process: SpaceId) {
  ring = @all[feed]
  if ring.involves(process.serial) { return }
  if ring.is_closed and ring.subscriptions.is_empty() { @all.swap_remove(feed) }
  edit feeds = @by_process[process.serial]
  feeds.swap_remove(feed)
  if feeds.is_empty() { @by_process.swap_remove(process.serial) }
}
