test "each page is handed out once, and page 0 never" {
  var memory = Memory.new(3)
  memory.take_page(2)
  expect memory.take_any() == 1
  expect memory.take_any() == 3
  expect memory.free_pages == 0 and not memory.is_available(no_page)
}

test "a page that was just freed is taken last" {
  var memory = Memory.new(3)
  first = memory.take_any()
  memory.free(first)
  expect memory.take_any() != first
  expect memory.take_any() != first
  expect memory.take_any() == first
}

test "a partial copy brings nothing else along, and leaves nothing behind" {
  var memory = Memory.new(2), work = Work {}
  for page in [memory.take_any(), memory.take_any()] {
    memory.write(page, 0, List.filled(page_size, u8(5 + 2 * page)))
  }

  memory.free(2)
  memory.take_page(2)
  memory.copy_part(1, 2, Span { start: 10, end: 30 }, edit work)
  expect memory.contents(2) == List.filled_by(page_size, i => u8(if 10 <= i < 30 { 7 } else { 0 }))
  expect work == Work { copied_bytes: 20, zeroed_bytes: 4076 }

  memory.free(2)
  expect memory.contents(2).all(byte => byte == 0) and memory.contents(1).all(byte => byte == 7)
}
