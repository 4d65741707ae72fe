// Which of a process's ready mappings came from each sender, and who has more than a fair share.
import sorted { SortedMap }
import ./ready { Links, Seat, end }

pub const fair_share = 4096

data Queue { oldest: Seat, newest: Seat = end, size: Size = 0 }

data Member { sender: Int = 0, turn: Int = 0, links: Links = Links {}, is_orphan: Bool = false }

pub type Shares {
  queues: Map<Int, Queue> = Map(),                  // By the sender's serial number. None is empty.
  members: List<Member> = [],                       // By seat.
  greedy: List<Int> = [],                           // The senders that have more than a fair share.
  orphans: SortedMap<Int, Seat> = SortedMap.new(),  // Those whose senders have exited, by turn.
}

pub fn Shares.new() -> Shares { Shares {} }

// Finds the oldest mapping of the sender that has the most, if that's more than a fair share. The
// senders that have exited count as one, and their oldest also goes in place of any that's newer.
pub fn Shares.oldest_extra(self) -> Seat? {
  orphan = @orphans.first()?.value
  sender = @greedy.max_by(other => @queues[other].size) else {
    return if @orphans.size > fair_share { orphan } else { none }
  }

  queue = @queues[sender]
  if @orphans.size >= queue.size { orphan } else { @older(queue.oldest, orphan else end) }
}

// A later mapping has a higher turn.
pub fn Shares.add(edit self, seat: Seat, sender: Int, turn: Int) {
  if seat >= @members.size { @members.grow_to(seat + 1, Member {}) }
  edit queue = @queues.get_or_insert(sender, Queue { oldest: seat })
  older = replace(edit queue.newest, seat)
  @members[seat] = Member { sender, turn, links: Links { older } }
  @members[older].links.newer = seat
  queue.size += 1
  if queue.size == fair_share + 1 { @greedy.push(sender) }
}

pub fn Shares.remove(edit self, seat: Seat) {
  Member { sender, turn, links, is_orphan } = @members[seat]
  if is_orphan {
    _ = @orphans.remove(turn)
    return
  }

  @members[links.older].links.newer = links.newer
  @members[links.newer].links.older = links.older
  edit queue = @queues[sender]
  if links.older == end { queue.oldest = links.newer }
  if links.newer == end { queue.newest = links.older }
  queue.size -= 1
  if queue.size == fair_share { @greedy.retain(other => other != sender) }
  if queue.size == 0 { @queues.swap_remove(sender) }
}

// Takes away the share of a sender that has exited.
pub fn Shares.end_share(edit self, sender: Int) {
  while @queues.get(sender)?.oldest is some(seat) {
    @remove(seat)
    @members[seat].is_orphan = true
    _ = @orphans.put(@members[seat].turn, seat)
  }
}

// Returns whichever has been idle longer. The second may be `end`, for none.
fn Shares.older(self, seat: Seat, other: Seat) -> Seat {
  if other != end and @members[other].turn < @members[seat].turn { other } else { seat }
}
