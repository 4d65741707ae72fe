// Which of a process's ready mappings came from each sender, and who has more than a fair share.
import ./ready { Links, Seat, end }

pub const fair_share = 4096

data Queue { oldest: Seat, newest: Seat = end, size: Size = 0 }

data Member { sender: Int = 0, links: Links = Links {} }

pub type Shares {
  queues: Map<Int, Queue> = Map(),  // By the sender's serial number. None is empty.
  members: List<Member> = [],       // By seat.
  greedy: List<Int> = [],           // The senders that have more than a fair share.
}

pub fn Shares.new() -> Shares { Shares {} }

// Finds the oldest mapping of the sender that has the most, if that's more than a fair share.
pub fn Shares.oldest_extra(self) -> Seat? {
  @queues[try @greedy.max_by(sender => @queues[sender].size)].oldest
}

pub fn Shares.add(edit self, seat: Seat, sender: Int) {
  if seat >= @members.size { @members.grow_to(seat + 1, Member {}) }
  edit queue = @queues.get_or_insert(sender, Queue { oldest: seat })
  older = replace(edit queue.newest, seat)
  @members[seat] = Member { sender, links: Links { older } }
  @members[older].links.newer = seat
  queue.size += 1
  if queue.size == fair_share + 1 { @greedy.push(sender) }
}

pub fn Shares.remove(edit self, seat: Seat) {
  Member { sender, links } = @members[seat]
  @members[links.older].links.newer = links.newer
  @members[links.newer].links.older = links.older
  edit queue = @queues[sender]
  if links.older == end { queue.oldest = links.newer }
  if links.newer == end { queue.newest = links.older }
  queue.size -= 1
  if queue.size == fair_share { @greedy.retain(other => other != sender) }
  if queue.size == 0 { @queues.swap_remove(sender) }
}
