fn span(start: Size, end: Size) -> Span { Span { start, end } }

test "a page is touched by any of its bytes" {
  expect span(0, 1).touched(page_size) == span(0, 1)
  expect span(0, 4096).touched(page_size) == span(0, 1)
  expect span(4095, 4097).touched(page_size) == span(0, 2)
  expect span(5000, 5000).touched(page_size) == nothing
}

test "a page that lacks even one byte isn't whole" {
  expect span(0, 8192).whole_pages() == span(0, 2)
  expect span(1, 8192).whole_pages() == span(1, 2)
  expect span(0, 8191).whole_pages() == span(0, 1)
  expect span(1, 8191).whole_pages() == nothing
}

test "a run of bytes is cut at the ends of each page" {
  bytes = span(100, 9000)
  expect bytes.in_page(0) == span(100, 4096)
  expect bytes.in_page(1) == span(0, 4096)
  expect bytes.in_page(2) == span(0, 808)
  expect bytes.in_page(3).size() == 0
}

test "spans that only meet don't overlap" {
  expect span(0, 10).overlaps(span(9, 20)) and span(9, 20).overlaps(span(0, 10))
  expect not span(0, 10).overlaps(span(10, 20)) and not span(0, 10).overlaps(span(5, 5))
}
