// The machine's feeds, and which of them each process has a part in.
import ./mapping { MappingId }
import ./ring { Ring }
import ./space { SpaceId }

// It's never used again for another feed.
pub type FeedId = Int

// One of a feed's frames, by its position in the ring.
pub data Place { feed: FeedId, frame: Size }

pub type Rings {
  all: Map<FeedId, Ring> = Map(),
  by_process: Map<Int, Set<FeedId>> = Map(),  // By serial number. None is empty.
  next_id: FeedId = 1,
}

pub fn Rings.new() -> Rings { Rings {} }

pub fn Rings.get(self, feed: FeedId) -> read Ring? { @all.get(feed) }

pub fn Rings.at(self, feed: FeedId) -> read Ring { @all[feed] }

// Lists the feeds that a process has a part in, oldest first.
pub fn Rings.feeds_of(self, process: SpaceId) -> List<FeedId> {
  feeds = @by_process.get(process.serial) else return []
  feeds.keys().sorted()
}

pub fn Rings.open(edit self, producer: SpaceId, take mappings: List<MappingId>) -> FeedId {
  feed = @next_id
  @next_id += 1
  @by_process.get_or_insert(producer.serial, Set()).add(feed)
  @all[feed] = Ring.new(producer, mappings)
  feed
}

pub fn Rings.claim_frame(edit self, feed: FeedId) -> Size { @all[feed].claim_frame() }

pub fn Rings.publish(edit self, feed: FeedId) -> Int { @all[feed].publish() }

pub fn Rings.close(edit self, feed: FeedId) {
  process = @all[feed].producer
  @all.swap_remove(feed)
  edit feeds = @by_process[process.serial]
  feeds.swap_remove(feed)
  if feeds.is_empty() { @by_process.swap_remove(process.serial) }
}
