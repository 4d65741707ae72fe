// The mappings that one process keeps ready.
//
// Each has a seat, which is in two linked lists. One has every mapping, to find the one that's been
// idle longest. The other has just those of a like size, to keep a search short.
import ./entries { Landmarks }
import ./mapping { MappingId }

pub type Seat = u32

// Seat 0 holds no mapping. It ends each list, and links the two ends of the one that has them all.
const end: Seat = 0

const size_classes = 64

data Links { older: Seat = end, newer: Seat = end }

data Occupant {
  id: MappingId = 0,
  landmarks: Landmarks = Landmarks {},
  all: Links = Links {},
  alike: Links = Links {},
}

pub type Ready {
  pub readonly size: Size = 0,
  seats: List<Occupant> = [],
  newest_alike: List<Seat> = [],  // For each size class. A process that keeps nothing has none.
  vacant: Seat = end,             // Vacant seats are chained by `all.older`.
}

pub fn Ready.new() -> Ready { Ready {} }

pub fn Ready.id(self, seat: Seat) -> MappingId { @seats[seat].id }

pub spec fn Ready.listed(self, seat: Seat) -> Int? {
  if seat < @seats.size { @seats[seat].id } else { none }
}

// Finds the latest mapping that has a given number of pages, and suits the caller.
pub inline fn Ready.find(self, page_count: Size, suits: fn(Landmarks) -> Bool) -> Seat? {
  var seat = try @newest_alike.get(page_count % size_classes)
  while seat != end {
    occupant = @seats[seat]
    if suits(occupant.landmarks) and occupant.landmarks.page_count == page_count { return seat }
    seat = occupant.alike.older
  }

  none
}

pub fn Ready.oldest(self) -> Seat {
  require @size > 0

  @seats[end].all.newer
}

pub fn Ready.add(edit self, id: MappingId, landmarks: Landmarks) {
  if @vacant == end { @add_seat() }
  seat = @vacant
  @vacant = @seats[seat].all.older
  older = replace(edit @seats[end].all.older, seat)
  older_alike = replace(edit @newest_alike[landmarks.page_count % size_classes], seat)
  @seats[seat] = Occupant {
    id,
    landmarks,
    all: Links { older },
    alike: Links { older: older_alike },
  }

  @seats[older].all.newer = seat
  @seats[older_alike].alike.newer = seat
  @size += 1
}

pub fn Ready.remove(edit self, seat: Seat) -> MappingId {
  require seat != end
  claim result == (old self).listed(seat)

  Occupant { id, landmarks, all, alike } = @seats[seat]
  @seats[all.older].all.newer = all.newer
  @seats[all.newer].all.older = all.older
  @seats[alike.older].alike.newer = alike.newer
  @seats[alike.newer].alike.older = alike.older
  if alike.newer == end {
    @newest_alike[landmarks.page_count % size_classes] = alike.older
  }

  @seats[seat].all.older = replace(edit @vacant, seat)
  @size -= 1
  id
}

fn Ready.add_seat(edit self) {
  if @seats.is_empty() {
    @seats.push(Occupant {})
    @newest_alike = List.filled(size_classes, end)
  }

  @vacant = Seat(@seats.size)
  @seats.push(Occupant {})
}
