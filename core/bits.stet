// A set of the numbers below some limit, with a bit for each. It works on a run of them a word at a
// time.
import ./span { Span }

pub type Bits { words: List<u64> }

pub fn Bits.new(limit: Size) -> Bits { Bits { words: List.filled(limit.ceil_div(64), u64(0)) } }

pub fn Bits.has(self, number: Size) -> Bool { @words[number / 64] & bit(number) != 0 }

pub fn Bits.add(edit self, number: Size) {
  require not @has(number)

  @words[number / 64] |= bit(number)
}

pub fn Bits.remove(edit self, number: Size) {
  require @has(number)

  @words[number / 64] &= ~bit(number)
}

pub fn Bits.add_run(edit self, span: Span) {
  each_word(span, (word, mask) => {
    if @words[word] & mask != 0 { panic("none of a run that's added is in the set") }
    @words[word] |= mask
  })
}

pub fn Bits.remove_run(edit self, span: Span) {
  each_word(span, (word, mask) => {
    if @words[word] & mask != mask { panic("all of a run that's removed is in the set") }
    @words[word] &= ~mask
  })
}

// Returns the first number in a span that's in the set, or the span's end if none is.
pub fn Bits.first_present(self, span: Span) -> Size { @first_set(span, word => word) }

// Returns the first number in a span that isn't in the set, or the span's end if they all are.
pub fn Bits.first_absent(self, span: Span) -> Size { @first_set(span, word => ~word) }

inline fn Bits.first_set(self, span: Span, wanted: fn(u64) -> u64) -> Size {
  var at = span.start
  while at < span.end {
    found = wanted(@words[at / 64]) >> (at % 64)
    if found != 0 { return min(at + found.trailing_zeros(), span.end) }
    at = next_word(at)
  }

  span.end
}

pub fn Bits.count(self, span: Span) -> Size {
  var count = 0
  each_word(span, (word, mask) => {
    found = @words[word] & mask
    if found != 0 { count += found.count_ones() }
  })

  count
}

// Removes the numbers in a span that are in the set, and calls visit with each.
pub inline fn Bits.drain(edit self, span: Span, visit: fn(Size)) {
  each_word(span, (word, mask) => {
    var found = @words[word] & mask
    @words[word] ^= found
    while found != 0 {
      visit(word * 64 + found.trailing_zeros())
      found &= found - 1
    }
  })
}

// Calls visit with each word that a span touches, and a mask of the span's bits in that word.
inline fn each_word(span: Span, visit: fn(Size, u64)) {
  var at = span.start
  while at < span.end {
    end = min(next_word(at), span.end)
    visit(at / 64, (u64.max_value() >> (64 - (end - at))) <<% (at % 64))
    at = end
  }
}

fn bit(number: Size) -> u64 { u64(1) << (number % 64) }

fn next_word(number: Size) -> Int { number - number % 64 + 64 }
