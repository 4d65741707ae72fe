// The books of one feed: its frames, and who is using each.
import ./costs { Count }
import ./frames { Frames }
import ./mapping { MappingId }
import ./space { SpaceId }
import ./subscription { Order, Publication, Subscription }

pub type Ring {
  pub readonly producer: SpaceId,
  pub readonly mappings: List<MappingId>,  // The producer's mapping of each frame.
  pub readonly is_closed: Bool = false,
  pub readonly claimed: Size? = none,
  pub readonly published: Count = 0,
  pub readonly room: Size,
  pub readonly subscriptions: Map<Int, Subscription> = Map(),  // By the process's serial number.
  frames: Frames,
  next: Size = 0,  // Where the next claim starts to look.
}

pub fn Ring.new(producer: SpaceId, take mappings: List<MappingId>) -> Ring {
  require mappings.size >= 2

  count = mappings.size
  Ring { producer, mappings, room: count - 1, frames: Frames.new(count) }
}

// Whether the feed still needs a frame. Once it doesn't, the frame is like any released buffer.
pub fn Ring.keeps(self, frame: Size) -> Bool { not @is_closed or @frames.uses[frame].waiting > 0 }

// Whether a process is a subscriber, or the producer of a feed that's open.
pub fn Ring.involves(self, serial: Int) -> Bool {
  @subscriptions.has(serial) or (not @is_closed and @producer.serial == serial)
}

pub fn Ring.subscribe(edit self, subscriber: Int, order: Order, limit: Size) {
  require not @subscriptions.has(subscriber), limit <= @room

  @room -= limit
  @subscriptions[subscriber] = Subscription.new(order, limit, @published)
}

pub fn Ring.claim_frame(edit self) -> Size {
  frame = @claimed else @frames.next_idle(@next) else panic("the room leaves a frame idle")
  @claimed = frame
  frame
}

// Offers the claimed frame to each subscriber, and returns the publication's number.
pub fn Ring.publish(edit self, size: Size) -> Count {
  frame = @claimed.take() else panic("a frame is claimed before it's published")
  publication = Publication { number: @published, frame, size }
  for _, edit subscription in @subscriptions {
    if subscription.order == :newest and subscription.miss_oldest() is some(displaced) {
      @frames.end_wait(displaced)
    }

    if subscription.offer(publication) { @frames.start_wait(frame) }
  }

  @next = frame + 1
  @published += 1
  publication.number
}

pub fn Ring.hold_oldest(edit self, subscriber: Int) -> Publication {
  oldest = @subscriptions[subscriber].hold_oldest()
  @frames.start_hold(oldest.frame)
  oldest
}

// If the subscriber has left since it took the frame, this gives back room. That's so even if it
// has subscribed again.
pub fn Ring.end_hold(edit self, subscriber: Int, taken: Publication) {
  @frames.end_hold(taken.frame)
  if edit @subscriptions.get(subscriber) is some(current) and taken.number >= current.first {
    current.end_hold()
  } else {
    @room += 1
  }
}

// Drops a subscriber's oldest waiting frame, and returns its position.
pub fn Ring.drop_oldest(edit self, subscriber: Int) -> Size? {
  frame = try @subscriptions[subscriber].miss_oldest()
  @frames.end_wait(frame)
  frame
}

// Each frame that it still holds goes on using one of the room.
pub fn Ring.unsubscribe(edit self, subscriber: Int) {
  require @subscriptions[subscriber].waiting.is_empty()

  @room += @subscriptions[subscriber].spare()
  @subscriptions.swap_remove(subscriber)
}

pub fn Ring.close(edit self) {
  @is_closed = true
  @claimed = none
}
