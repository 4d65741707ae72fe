// Which of a process's ready mappings came from each sender, and who has more than a fair share.
//
// A sender's share may be too small for a whole lap of its frames and the packets between them. So
// its regulars, whose pages have come round again after a long time, are dropped after the rest.
import sorted { SortedMap }
import ./ready { Links, Occupant, Seat, end }
import ./recent { Recent }
import ./space { SpaceId, default_max_ready, no_serial }

pub const fair_share = 4096

data Queue { oldest: Seat = end, newest: Seat = end, size: u32 = 0 }

data Share { regulars: Queue = Queue {}, others: Queue = Queue {} }

fn Share.size(self) -> Size { @regulars.size + @others.size }

type Standing = regular | other | orphan

fn Share.queue(self, standing: Standing) -> edit Queue {
  if standing == :regular { @regulars } else { @others }
}

// What only shares need to know of a seat. Its sender, turn and view are in its Occupant, so the
// methods here are passed the process's seats.
data Member { earlier_drops: Int = 0, standing: Standing = :other, links: Links = Links {} }

// What a process allocates itself counts as one more sender's.
fn sender_of(occupant: Occupant) -> Int { occupant.sender?.serial else no_serial }

pub type Shares {
  by_sender: Map<Int, Share> = Map(),               // By the sender's serial number. None is empty.
  members: List<Member> = [],                       // By seat.
  greedy: List<Int> = [],                           // The senders that have more than a fair share.
  orphans: SortedMap<Int, Seat> = SortedMap.new(),  // Those whose senders have exited, by turn.
  drops: Int = 0,
  absent: Recent = Recent(),  // Hashes of the views that will be regulars if they return.
}

pub fn Shares.new() -> Shares { Shares {} }

// Picks a mapping to drop, unless every sender is within its share.
pub fn Shares.pick_extra(edit self, seats: [Occupant]) -> Seat? {
  @drops += 1
  seat = try @extra(seats)
  @absent.add(seats[seat].view.hash())
  seat
}

// Finds a mapping of the sender that has the most, if that's more than a fair share. The
// senders that have exited count as one, and their oldest also goes in place of any that's newer.
fn Shares.extra(self, seats: [Occupant]) -> Seat? {
  orphan = @orphans.first()?.value
  sender = @greedy.max_by(other => @by_sender[other].size()) else {
    return if @orphans.size > fair_share { orphan } else { none }
  }

  share = @by_sender[sender]
  if @orphans.size >= share.size() {
    orphan
  } else {
    longer_idle(seats, @first_to_go(seats, share), orphan else end)
  }
}

fn Shares.first_to_go(self, seats: [Occupant], share: Share) -> Seat {
  regular = share.regulars.oldest
  if regular == end { return share.others.oldest }

  // Regulars mustn't fill a share, or stay in it for ever once their stream has ended.
  is_spared = share.regulars.size < fair_share
    and @drops - @members[regular].earlier_drops <= default_max_ready
  if is_spared { share.others.oldest } else { longer_idle(seats, regular, share.others.oldest) }
}

// Each mapping that's added has the next turn.
pub fn Shares.add(edit self, seats: [Occupant], seat: Seat, is_orphan: Bool) {
  if seat >= @members.size { @members.grow_to(seat + 1, Member {}) }
  if is_orphan { @join_orphans(seats, seat) } else { @join_share(seats, seat) }
}

fn Shares.join_orphans(edit self, seats: [Occupant], seat: Seat) {
  @members[seat].standing = :orphan
  _ = @orphans.put(seats[seat].turn, seat)
}

fn Shares.join_share(edit self, seats: [Occupant], seat: Seat) {
  standing: Standing = if @absent.may_have(seats[seat].view.hash()) { :regular } else { :other }
  sender = sender_of(seats[seat])
  edit share = @by_sender.get_or_insert(sender, Share {})
  edit queue = share.queue(standing)
  older = replace(edit queue.newest, seat)
  if older == end { queue.oldest = seat }
  @members[seat] = Member { earlier_drops: @drops, standing, links: Links { older } }
  @members[older].links.newer = seat
  queue.size += 1
  if share.size() == fair_share + 1 { @greedy.push(sender) }
}

pub fn Shares.remove(edit self, seats: [Occupant], seat: Seat) {
  if @members[seat].standing == :orphan {
    _ = @orphans.remove(seats[seat].turn)
  } else {
    @leave_share(seats, seat)
  }
}

pub fn Shares.note_reuse(edit self, seats: [Occupant], seat: Seat, last_turn: Int) {
  // One that comes round sooner than this is never the extra, and may just be a packet that's sent
  // twice.
  if @members[seat].standing == :regular or last_turn - seats[seat].turn >= fair_share {
    @absent.add(seats[seat].view.hash())
  }
}

// Takes away the share of a sender that has exited.
pub fn Shares.end_share(edit self, seats: [Occupant], sender: SpaceId) {
  while @by_sender.get(sender.serial) is some(share) {
    seat = if share.others.size > 0 { share.others.oldest } else { share.regulars.oldest }
    @leave_share(seats, seat)
    @join_orphans(seats, seat)
  }
}

fn Shares.leave_share(edit self, seats: [Occupant], seat: Seat) {
  sender = sender_of(seats[seat])
  Member { standing, links, .. } = @members[seat]
  @members[links.older].links.newer = links.newer
  @members[links.newer].links.older = links.older
  edit share = @by_sender[sender]
  edit queue = share.queue(standing)
  if links.older == end { queue.oldest = links.newer }
  if links.newer == end { queue.newest = links.older }
  queue.size -= 1
  if share.size() == fair_share { @greedy.retain(other => other != sender) }
  if share.size() == 0 { @by_sender.swap_remove(sender) }
}

// Returns whichever has been idle longer. The second may be `end`, for none.
fn longer_idle(seats: [Occupant], seat: Seat, other: Seat) -> Seat {
  if other != end and seats[other].turn < seats[seat].turn { other } else { seat }
}
