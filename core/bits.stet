// A set of the numbers below some limit, with a bit for each. It works on a run of them a word at a
// time.
import ./span { Span }

pub type Bits { words: List<u64> }

// The same as `has`, for any number.
pub spec fn Bits.holds(self, number: Int) -> Bool {
  0 <= number < 64 * @words.size and has_bit(@words[number / 64], number % 64)
}

pub spec fn Bits.limit(self) -> Int { 64 * @words.size }

pub fn Bits.new(limit: Size) -> Bits {
  claim result.limit() >= limit
  claim every number: Int { not result.holds(number) }

  Bits { words: List.filled(limit.ceil_div(64), u64(0)) }
}

pub fn Bits.has(self, number: Size) -> Bool {
  claim result == @holds(number)

  @words[number / 64] & bit(number) != 0
}

pub fn Bits.add(edit self, number: Size) {
  require not @has(number)
  claim every other: Int {
    @holds(other) == ((old self).holds(other) or other == number)
  }

  @words[number / 64] |= bit(number)
}

pub fn Bits.remove(edit self, number: Size) {
  require @has(number)
  claim every other: Int {
    @holds(other) == ((old self).holds(other) and other != number)
  }

  @words[number / 64] &= ~bit(number)
}

pub fn Bits.add_run(edit self, span: Span) {
  claim every number: Int {
    @holds(number) == ((old self).holds(number) or span.has(number))
  }

  claim every number in span.start..span.end { not (old self).holds(number) }

  var at = span.start
  while at < span.end {
    invariant span.start <= at <= span.end

    at = @flip_in_word(at, span.end, false)
  }
}

pub fn Bits.remove_run(edit self, span: Span) {
  claim every number: Int {
    @holds(number) == ((old self).holds(number) and not span.has(number))
  }

  claim every number in span.start..span.end { (old self).holds(number) }

  var at = span.start
  while at < span.end {
    invariant span.start <= at <= span.end

    at = @flip_in_word(at, span.end, true)
  }
}

// Adds or removes the numbers from start up to end that are in start's word, and returns where
// those end.
fn Bits.flip_in_word(edit self, start: Size, end: Size, are_present: Bool) -> Size {
  require start < end
  claim start < result <= end
  claim every number in start..result { (old self).holds(number) == are_present }
  claim every number: Int {
    @holds(number)
      == if start <= number < result { not are_present } else { (old self).holds(number) }
  }

  (mask, stop) = first_word(start, end)
  word = @words[start / 64]
  if word & mask != if are_present { mask } else { 0 } {
    panic("no number is added or removed twice")
  }

  @words[start / 64] = word ^ mask
  stop
}

// Returns the first number in a span that's in the set, or the span's end if none is.
pub fn Bits.first_present(self, span: Span) -> Size {
  claim span.start <= result <= span.end and (result == span.end or @holds(result))
  claim every number in span.start..result { not @holds(number) }

  @first_set(span, word => word)
}

// Returns the first number in a span that isn't in the set, or the span's end if they all are.
pub fn Bits.first_absent(self, span: Span) -> Size {
  claim span.start <= result <= span.end and (result == span.end or not @holds(result))
  claim every number in span.start..result { @holds(number) }

  @first_set(span, word => ~word)
}

inline fn Bits.first_set(self, span: Span, wanted: fn(u64) -> u64) -> Size {
  var at = span.start
  while at < span.end {
    found = wanted(@words[at / 64]) >> (at % 64)
    if found != 0 { return min(at + found.trailing_zeros(), span.end) }
    at = next_word(at)
  }

  span.end
}

pub fn Bits.count(self, span: Span) -> Size {
  claim result == @present_in(span.start, span.end)

  var count = 0, at = span.start
  while at < span.end {
    (mask, end) = first_word(at, span.end)
    count += (@words[at / 64] & mask).count_ones()
    proof word_counts(self, at, end, mask)
    at = end
  }

  count
}

pub spec fn Bits.present_in(self, start: Int, end: Int) -> Int {
  end - start - (@absent_below(end) - @absent_below(start))
}

// The ones that a mask picks out of a word are the numbers that are present from start up to end.
proof fn word_counts(bits: Bits, start: Int, end: Int, mask: u64) {
  require 0 <= start <= end <= start - start % 64 + 64, start / 64 < bits.words.size
  require every k in 0..64 {
    has_bit(mask, k) == (start % 64 <= k < start % 64 + end - start)
  }

  decreases end - start
  claim (bits.words[start / 64] & mask).count_ones() == bits.present_in(start, end)

  spec word = bits.words[start / 64]
  if start < end {
    spec k = (end - 1) % 64
    spec less = mask & ~(u64(1) << k)
    one_less(word, mask, k)
    word_counts(bits, start, end - 1, less)
  }
}

proof fn one_less(word: u64, mask: u64, k: Int) {
  require has_bit(mask, k)
  claim (word & mask).count_ones()
    == (word & (mask & ~(u64(1) << k))).count_ones() + Int(has_bit(word, k)) by bits
}

// Returns a mask of the numbers from start up to end that are in start's word, and where those end.
inline fn first_word(start: Size, end: Size) -> (u64, Size) {
  require start < end
  claim result.1 == min(next_word(start), end)
  claim every k in 0..64 {
    has_bit(result.0, k) == (start % 64 <= k < start % 64 + result.1 - start)
  }

  stop = min(next_word(start), end)
  ((u64.max_value() >> (64 - (stop - start))) <<% (start % 64), stop)
}

fn bit(number: Size) -> u64 { u64(1) << (number % 64) }

fn next_word(number: Size) -> Int { number - number % 64 + 64 }

// Counts the numbers below a limit that aren't in the set.
pub spec fn Bits.absent_below(self, limit: Int) -> Int {
  claim 0 <= result <= max(limit, 0)

  if limit <= 0 {
    0
  } else {
    @absent_below(limit - 1) + if @holds(limit - 1) { 0 } else { 1 }
  }
}

pub proof fn empty_has_none(bits: Bits, limit: Int) {
  require limit >= 0, every number: Int { not bits.holds(number) }
  claim bits.absent_below(limit) == limit

  if limit > 0 { empty_has_none(bits, limit - 1) }
}

// Adding a run of new numbers leaves that many fewer absent.
pub proof fn run_counts(less: Bits, more: Bits, start: Int, end: Int, limit: Int) {
  require 0 <= start <= end
  require every number: Int {
    more.holds(number) == (less.holds(number) or start <= number < end)
  }

  require every number in start..end { not less.holds(number) }
  claim more.absent_below(limit) == less.absent_below(limit) - max(min(end, limit) - start, 0)

  if limit > 0 { run_counts(less, more, start, end, limit - 1) }
}
