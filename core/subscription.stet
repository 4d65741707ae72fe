// What one subscriber has of a feed.
import ./costs { Count }

// A "newest" subscriber's waiting frame is displaced by the next one that's published.
pub type Order = in_order | newest

// The first `size` bytes of the frame at some position in the ring.
pub data Publication { number: Count, frame: Size, size: Size }

// It's never used again for another subscription to the same feed.
pub type SubscriptionId = Int

pub type Subscription {
  pub readonly id: SubscriptionId,
  pub readonly order: Order,
  pub readonly limit: Size,
  pub readonly first: Count,  // The number of the first publication that it's offered.
  pub readonly waiting: Deque<Publication> = Deque(),
  pub readonly held: Size = 0,
  pub readonly missed: Count = 0,
  pub readonly taken: ProofOnly<List<Count>> = proof_only([]),  // Their numbers, in turn.
}
  claim @waiting.size + @held <= @limit and (@order == :in_order or @waiting.size <= 1)
  // What it has taken, and then what waits for it, are in order, and none comes twice.
  claim every b in 0..@taken.size, a in 0..b { @taken[a] < @taken[b] }
  claim every number in @taken, later in @queue() { number < later.number }
  claim every b in 0..@queue().size, a in 0..b { @queue()[a].number < @queue()[b].number }
  claim every number in @taken { @first <= number < @accounted_for() }
  claim every waiting in @queue() { @first <= waiting.number < @accounted_for() }

pub spec fn Subscription.queue(self) -> [Publication] { @waiting.items() }

// The number that follows those that it has taken, has waiting or has missed.
pub spec fn Subscription.accounted_for(self) -> Int {
  @first + @taken.size + @waiting.size + @missed
}

// How many more frames its limit allows.
pub spec fn Subscription.spare(self) -> Int { @limit - @waiting.size - @held }

// How many times a frame is in its queue.
pub spec fn Subscription.waits_for(self, frame: Int) -> Int {
  @queue().count(waiting => waiting.frame == frame)
}

// Whether two are the same, but for which frames have waited and been missed.
pub spec fn Subscription.has_taken_alike(self, other: Subscription) -> Bool {
  @id == other.id
    and @order == other.order
    and @limit == other.limit
    and @first == other.first
    and @held == other.held
    and @taken == other.taken
}

// Whether this is what a publication makes of a subscription. Nobody else's comes into it.
pub spec fn Subscription.follows(self, before: Subscription, publication: Publication) -> Bool {
  kept = if before.order == :newest { before.queue()[..0] } else { before.queue() }
  @has_taken_alike(before)
    and @accounted_for() == before.accounted_for() + 1
    and @queue() == if kept.size + before.held < before.limit { kept + [publication] } else { kept }
}

// Whether the oldest waiting frame has been taken, and is now held.
pub spec fn Subscription.has_taken(self, before: Subscription, oldest: Publication) -> Bool {
  before.queue() == [oldest] + @queue()
    and @taken == before.taken + [oldest.number]
    and @held == before.held + 1
    and @missed == before.missed
}

pub fn Subscription.new(
  id: SubscriptionId,
  order: Order,
  limit: Size,
  first: Count,
) -> Subscription {
  claim result.queue().is_empty() and result.spare() == limit and result.accounted_for() == first

  Subscription { id, order, limit, first }
}

// Returns whether the publication waits. If it doesn't, it's missed.
pub fn Subscription.offer(edit self, publication: Publication) -> Bool {
  proved require publication.number == @accounted_for()
  proved require @order == :in_order or @queue().is_empty()
  claim result == ((old self).spare() > 0)
  claim @queue() == if result { (old self).queue() + [publication] } else { (old self).queue() }
  claim @has_taken_alike(old self) and @accounted_for() == publication.number + 1

  is_under_limit = @waiting.size + @held < @limit
  if is_under_limit { @waiting.push_back(publication) } else { @missed += 1 }
  is_under_limit
}

// Gives up the oldest waiting frame, and returns its position.
pub fn Subscription.miss_oldest(edit self) -> Size? {
  claim if (old self).queue().first() is some(oldest) {
    result == oldest.frame and @queue() == (old self).queue()[1..]
  } else {
    result is none and @queue().is_empty()
  }

  claim @has_taken_alike(old self) and @accounted_for() == (old self).accounted_for()

  oldest = try @waiting.pop_front()
  @missed += 1
  oldest.frame
}

pub fn Subscription.hold_oldest(edit self) -> Publication {
  claim @has_taken(old self, result)

  oldest = @waiting.pop_front() else panic("a frame that's taken was waiting")
  @held += 1
  @taken = proof_only(@taken + [oldest.number])
  oldest
}

pub fn Subscription.end_hold(edit self) { @held -= 1 }
