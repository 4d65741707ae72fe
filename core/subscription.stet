// What one subscriber has of a feed.
import ./costs { Count }

// A "newest" subscriber's waiting frame is displaced by the next one that's published.
pub type Order = in_order | newest

// The first `size` bytes of the frame at some position in the ring.
pub data Publication { number: Count, frame: Size, size: Size }

pub type Subscription {
  pub readonly order: Order,
  pub readonly limit: Size,
  pub readonly first: Count,  // The number of the first publication that it's offered.
  pub readonly waiting: Deque<Publication> = Deque(),
  pub readonly held: Size = 0,
  pub readonly missed: Count = 0,
}

pub fn Subscription.new(order: Order, limit: Size, first: Count) -> Subscription {
  Subscription { order, limit, first }
}

// How many more frames its limit allows.
pub fn Subscription.spare(self) -> Size { @limit - @waiting.size - @held }

// Returns whether the publication waits. If it doesn't, it's missed.
pub fn Subscription.offer(edit self, publication: Publication) -> Bool {
  is_under_limit = @spare() > 0
  if is_under_limit { @waiting.push_back(publication) } else { @missed += 1 }
  is_under_limit
}

// Gives up the oldest waiting frame, and returns its position.
pub fn Subscription.miss_oldest(edit self) -> Size? {
  oldest = try @waiting.pop_front()
  @missed += 1
  oldest.frame
}

pub fn Subscription.hold_oldest(edit self) -> Publication {
  oldest = @waiting.pop_front() else panic("a frame that's taken was waiting")
  @held += 1
  oldest
}

pub fn Subscription.end_hold(edit self) { @held -= 1 }
