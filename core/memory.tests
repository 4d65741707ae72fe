fn only(page: Page) -> Span { Span { start: page, end: page + 1 } }

test "each page is handed out once, and page 0 never" {
  var memory = Memory.new(3)
  memory.take_pages(only(2))
  expect memory.take_any(2) == only(1)
  expect memory.take_any(2) == only(3)
  expect memory.free_pages == 0 and not memory.is_available(no_page)
}

test "a page that was just freed is taken last" {
  var memory = Memory.new(3)
  first = memory.take_any(1)
  memory.free(first)
  expect memory.take_any(1) != first
  expect memory.take_any(1) != first
  expect memory.take_any(1) == first
}

test "the count of free pages is exact, and a search finds only free ones" (sizes: List<u8>) {
  var memory = Memory.new(200), held = List<Span>()
  for size in sizes {
    before = List.filled_by(201, page => memory.is_available(page))
    if memory.free_pages > 0 and (size % 3 > 0 or held.is_empty()) {
      found = memory.take_any(Int(size) + 1)
      expect 0 < found.size() <= Int(size) + 1 and not before[found.start..found.end].has(false)
      for page, was_free in before {
        expect memory.is_available(page) == (was_free and not found.has(page))
      }

      held.push(found)
    } else {
      memory.free(held.swap_remove(Int(size) % held.size))
    }

    expect memory.free_pages
      == List.filled_by(201, page => memory.is_available(page)).count(is_free => is_free)
    expect not memory.is_available(no_page)
  }
}

test "a partial copy brings nothing else along, and leaves nothing behind" {
  var memory = Memory.new(2), work = Work {}
  memory.take_pages(Span { start: 1, end: 3 })
  for page in 1..3 {
    memory.write(page, 0, List.filled(page_size, u8(5 + 2 * page)))
  }

  memory.free(only(2))
  memory.take_pages(only(2))
  memory.copy_part(1, 2, Span { start: 10, end: 30 }, edit work)
  expect memory.contents(2) == List.filled_by(page_size, i => u8(if 10 <= i < 30 { 7 } else { 0 }))
  expect work == Work { copied_bytes: 20, zeroed_bytes: 4076 }

  memory.free(only(2))
  expect memory.contents(2).all(byte => byte == 0) and memory.contents(1).all(byte => byte == 7)
}
