type Step = add(u8) | remove(u16) | remove_extra | exit(u8)

const exited = 3

// Two senders start just short of their shares, and a third has nothing.
test "the extra mapping is the oldest of a sender with the most, or an older orphan" (
  steps: List<Step>,
) {
  var shares = Shares.new(), next: Seat = 1
  var plain = List.filled(exited + 1, List<Seat>())
  start = List.filled_by(2 * fair_share - 2, number => Step.add(u8(number % 2)))
  for step in start + steps {
    match step {
      :add(sender) => {
        shares.add(next, sender % 3, next)
        plain[sender % 3].push(next)
        next += 1
      }
      :remove(number) => {
        edit seats = plain[number % 4]
        if not seats.is_empty() { shares.remove(seats.remove(number % seats.size)) }
      }
      :remove_extra => {
        most = max(plain[exited].size, max(plain[0].size, plain[1].size))
        expect (shares.oldest_extra() is not none) == (most > fair_share)
        seat = shares.oldest_extra() else continue
        expect plain.any(seats => seats.size == most and (seats + plain[exited]).min() == seat)
        shares.remove(seat)
        for edit seats in plain { seats.retain(other => other != seat) }
      }
      :exit(sender) => {
        shares.end_share(sender % 3)
        seats = plain[sender % 3].take()
        plain[exited].append(seats)
      }
    }
  }

  expect shares.queues.size == plain[..exited].count(seats => not seats.is_empty())
  expect shares.orphans.values() == plain[exited].sorted()
}
