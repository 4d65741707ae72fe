type Step = add(u8) | remove(u16) | remove_extra

// Two senders start just short of their shares, and a third has nothing.
test "the extra mapping is the oldest of a sender with the most" (steps: List<Step>) {
  var shares = Shares.new(), next: Seat = 1
  var plain = List.filled(3, List<Seat>())
  start = List.filled_by(2 * fair_share - 2, number => Step.add(u8(number % 2)))
  for step in start + steps {
    match step {
      :add(sender) => {
        shares.add(next, sender % 3)
        plain[sender % 3].push(next)
        next += 1
      }
      :remove(number) => {
        edit seats = plain[number % 3]
        if not seats.is_empty() { shares.remove(seats.remove(number % seats.size)) }
      }
      :remove_extra => {
        most = max(plain[0].size, plain[1].size)
        expect (shares.oldest_extra() is not none) == (most > fair_share)
        seat = shares.oldest_extra() else continue
        sender = plain.find_where(seats => seats.has(seat)) else panic("the seat was added")
        expect plain[sender].size == most and plain[sender][0] == seat
        shares.remove(plain[sender].remove(0))
      }
    }
  }

  expect shares.queues.size == plain.count(seats => not seats.is_empty())
}
