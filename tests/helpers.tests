// Returns bytes that are never zero, and differ from page to page and from seed to seed.
pub fn pattern(size: Size, seed: Size) -> List<u8> {
  List.filled_by(size, i => u8(1 + (i + seed) % 251))
}

pub fn zeros(size: Size) -> List<u8> { List.filled(size, u8(0)) }
