import random

// The ends of these fall on and beside the boundaries of eight directory entries.
fn pick_bytes(edit rng: random.Rng) -> Span {
  start = max(rng.below(128) * (directory_entry_bytes / 16) + rng.below(3) - 1, 0)
  size = if rng.below(100) == 0 { 2 * directory_entry_bytes + 2 } else { 1 + rng.below(2) }
  Span { start, end: start + size }
}

test "hundreds of loans are searched as they would be in one list" (seed: u64) {
  var loans = Loans(), plain = List<Loan>(), rng = random.new(seed)
  for borrower in 0..200 {
    loan = Loan { borrower, bytes: pick_bytes(edit rng) }
    loans.push(loan)
    plain.push(loan)
  }

  while not plain.is_empty() {
    position = rng.below(plain.size)
    expect loans.swap_remove(position) == plain.swap_remove(position)
    for _ in 0..3 {
      bytes = pick_bytes(edit rng)
      expect loans.have_any(bytes) == plain.any(loan => loan.bytes.overlaps(bytes))
    }
  }

  expect loans.under.all(positions => positions.is_empty())
}
