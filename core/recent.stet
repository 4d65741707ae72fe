// Remembers which numbers were added lately, in little enough space to stay in a cache.
//
// It's a pair of Bloom filters, of which the earlier is emptied when the later is full. So it
// always has the last `capacity` numbers, and takes about one other in 3,000 for one of them.

pub const capacity = 16_384

pub type Recent { words: List<[u64; 2]> = List.filled(capacity, [u64(0); 2]), added: Size = 0 }

pub fn Recent.new() -> Recent { Recent {} }

pub fn Recent.may_have(self, number: u64) -> Bool {
  (at, bits) = place_of(number)
  @words[at].any(word => word & bits == bits)
}

pub fn Recent.add(edit self, number: u64) {
  if @added == capacity {
    for edit pair in @words { pair = [pair[1], 0] }
    @added = 0
  }

  (at, bits) = place_of(number)
  @words[at][1] |= bits
  @added += 1
}

// Returns a number's word, and up to four bits in it.
inline fn place_of(number: u64) -> (Int, u64) {
  spread = number *% 0x9e37_79b9_7f4a_7c15
  hash = (spread ^ (spread >> 32)) *% 0xbf58_476d_1ce4_e5b9
  var bits: u64 = 0
  for shift in [26, 32, 38, 44] { bits |= u64(1) << ((hash >> shift) % 64) }
  (Int((hash >> 50) % capacity), bits)
}

test "the latest numbers are all remembered, and few others seem to be" (start: u32, step: u8) {
  numbers = List.filled_by(4 * capacity, at => u64(start) + u64(at) * (1 + u64(step)))
  var recent = Recent()
  for number in numbers[..3 * capacity + 1] { recent.add(number) }
  expect numbers[2 * capacity..3 * capacity + 1].all(number => recent.may_have(number))
  for others in [numbers[..capacity], numbers[3 * capacity + 1..]] {
    expect others.count(number => recent.may_have(number)) < capacity / 500
  }
}
