import ./ready { View }

type Step = add(u8) | add_orphan | remove(u16) | remove_extra | exit(u8)

const exited = 3

fn process(number: Size) -> SpaceId { SpaceId { serial: 1 + number, position: number } }

// Adds a sender's mapping of some page, in a new seat whose number is also its turn.
fn Shares.seat(edit self, edit seats: List<Occupant>, sender: Size, page: Size) -> ignorable Seat {
  seat = Seat(seats.size)
  seats.push(Occupant { sender: process(sender), turn: seat, view: View { page: u32(page) } })
  @add(seats, seat, is_orphan: sender == exited)
  seat
}

// Two senders start just short of their shares, and a third has nothing.
test "the extra mapping is the oldest of a sender with the most, or an older orphan" (
  steps: List<Step>,
) {
  var shares = Shares.new(), seats: List<Occupant> = [Occupant {}]
  var plain = List.filled(exited + 1, List<Seat>())
  start = List.filled_by(2 * fair_share - 2, number => Step.add(u8(number % 2)))
  for step in start + steps {
    match step {
      :add(sender) => plain[sender % 3].push(shares.seat(edit seats, sender % 3, seats.size))
      :add_orphan => plain[exited].push(shares.seat(edit seats, exited, seats.size))
      :remove(number) => {
        edit theirs = plain[number % 4]
        if not theirs.is_empty() { shares.remove(seats, theirs.remove(number % theirs.size)) }
      }
      :remove_extra => {
        most = max(plain[exited].size, max(plain[0].size, plain[1].size))
        expect (shares.extra(seats) is not none) == (most > fair_share)
        seat = shares.extra(seats) else continue
        expect plain.any(theirs => theirs.size == most and (theirs + plain[exited]).min() == seat)
        shares.remove(seats, seat)
        for edit theirs in plain { theirs.retain(other => other != seat) }
      }
      :exit(sender) => {
        shares.end_share(seats, process(sender % 3))
        theirs = plain[sender % 3].take()
        plain[exited].append(theirs)
      }
    }
  }

  expect shares.by_sender.size == plain[..exited].count(theirs => not theirs.is_empty())
  expect shares.orphans.values() == plain[exited].sorted()
}

test "a regular outlasts its sender's other mappings, until it's been away too long" {
  var shares = Shares.new(), seats: List<Occupant> = [Occupant {}]
  for page in 1..=fair_share + 1 { shares.seat(edit seats, 0, page) }
  expect shares.pick_extra(seats) == 1
  shares.remove(seats, 1)

  regular = shares.seat(edit seats, 0, page: 1)
  for page in regular + 1..=regular + default_max_ready {
    dropped = shares.pick_extra(seats) else panic("the sender has more than its share")
    expect dropped != regular
    shares.remove(seats, dropped)
    shares.seat(edit seats, 0, page)
  }

  expect shares.pick_extra(seats) == regular
}
