fn page_with(byte: u8, part: Span) -> List<u8> {
  List.filled_by(page_size, at => if part.has(at) { byte } else { 0 })
}

test "a cell that's used again shows nothing of its last page" {
  var store = Store.new(3)
  store.write(1, 100, List.filled(100, u8(9)))
  store.write(1, each(0, 150, 4095), [9])
  store.clear(Span { start: 1, end: 2 })
  part = Span { start: each(0, 100, 101), end: each(199, 200, 4096) }
  store.write(2, part.start, List.filled(part.size(), u8(7)))
  expect store.cell_of[2] == 1 and store.contents(2) == page_with(7, part)
}

test "every page can be written, and keeps its bytes as the store grows" {
  pages = each(2, first_cells, first_cells + 1, 320)
  var store = Store.new(pages)
  for page in 1..pages { store.write(page, 4094, u16(page).le_bytes()) }
  for page in 0..pages { expect store.contents(page).le16(4094) == u16(page) }
}

type Offset = Int where 0 <= it < page_size

fn between(a: Offset, b: Offset) -> Span { Span { start: min(a, b), end: max(a, b) + 1 } }

test "a copy brings just the part that it's asked for, and changes no other page" (
  ends: [Offset; 6],
) {
  var store = Store.new(4)
  for page in 1..4 {
    filled = between(ends[page - 1], ends[page])
    store.write(page, filled.start, List.filled(filled.size(), u8(page)))
  }

  store.clear(Span { start: 2, end: 3 })
  before = copy store
  part = between(ends[4], ends[5])
  store.copy_part(1, 2, part)
  expect store.contents(2)
    == List.filled_by(page_size, at => if part.has(at) { before.contents(1)[at] } else { 0 })
  for page in [0, 1, 3] { expect store.contents(page) == before.contents(page) }
}
