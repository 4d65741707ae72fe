const limit = 256

fn set_of(numbers: [u8]) -> Bits {
  var bits = Bits.new(limit)
  for number in Set.of(numbers) { bits.add(number) }
  bits
}

fn members(bits: Bits) -> List<Int> { List.filled_by(limit, n => n).filter(n => bits.has(n)) }

fn between(a: u8, b: u8) -> Span { Span { start: min(a, b), end: Int(max(a, b)) + 1 } }

test "a search for a gap crosses words, and stops at the span's end" {
  gap = each(0, 1, 63, 64, 65, 200, 255)
  var bits = set_of(List.filled_by(limit, n => u8(n)))
  bits.remove(gap)
  span = between(each(0, 1, 64, 100), each(100, 127, 128, 255))
  expect bits.first_absent(span) == if span.has(gap) { gap } else { span.end }
}

test "a run is counted, searched, added and removed as its numbers would be" (
  numbers: List<u8>,
  a: u8,
  b: u8,
) {
  var bits = set_of(numbers)
  span = between(a, b)
  inside = members(bits).filter(number => span.has(number))
  outside = members(bits).filter(number => not span.has(number))
  expect bits.count(span) == inside.size
  expect bits.first_present(span) == (inside.first() else span.end)

  for number in inside { bits.remove(number) }
  bits.add_run(span)
  expect members(bits) == (outside + List.filled_by(span.size(), n => span.start + n)).sorted()
  bits.remove_run(span)
  expect members(bits) == outside
}
