type Step = add(u8) | remove(u16) | remove_extra | exit(u8)

const exited = 3

// Two senders start just short of their shares, and a third has nothing.
test "the extra mapping is the oldest of a sender with the most, or an older orphan" (
  steps: List<Step>,
) {
  var shares = Shares.new(), next: Seat = 1
  var plain = List.filled(exited + 1, List<Seat>())
  start = List.filled_by(2 * fair_share - 2, number => Step.add(u8(number % 2)))
  for step in start + steps {
    match step {
      :add(sender) => {
        shares.add(next, sender % 3, next, next)
        plain[sender % 3].push(next)
        next += 1
      }
      :remove(number) => {
        edit seats = plain[number % 4]
        if not seats.is_empty() { shares.remove(seats.remove(number % seats.size)) }
      }
      :remove_extra => {
        most = max(plain[exited].size, max(plain[0].size, plain[1].size))
        expect (shares.extra() is not none) == (most > fair_share)
        seat = shares.extra() else continue
        expect plain.any(seats => seats.size == most and (seats + plain[exited]).min() == seat)
        shares.remove(seat)
        for edit seats in plain { seats.retain(other => other != seat) }
      }
      :exit(sender) => {
        shares.end_share(sender % 3)
        seats = plain[sender % 3].take()
        plain[exited].append(seats)
      }
    }
  }

  expect shares.by_sender.size == plain[..exited].count(seats => not seats.is_empty())
  expect shares.orphans.values() == plain[exited].sorted()
}

test "a regular outlasts its sender's other mappings, until it's been away too long" {
  var shares = Shares.new()
  for seat in Seat(1)..=fair_share + 1 { shares.add(seat, 1, seat, seat) }
  expect shares.pick_extra() == 1
  shares.remove(1)

  regular: Seat = fair_share + 2
  shares.add(regular, 1, regular, 1)
  for seat in regular + 1..=regular + default_max_ready {
    dropped = shares.pick_extra() else panic("the sender has more than its share")
    expect dropped != regular
    shares.remove(dropped)
    shares.add(seat, 1, seat, seat)
  }

  expect shares.pick_extra() == regular
}
