// Runs of bytes and of pages, and the arithmetic between the two.

pub const page_size = 4096

// The numbers from start up to, but not including, end. They count either bytes or pages.
pub data Span { start: Size, end: Size } where start <= end

pub const nothing = Span { start: 0, end: 0 }

pub fn Span.size(self) -> Size { @end - @start }

pub fn Span.middle(self) -> Size { @start + @size() / 2 }

pub fn Span.has(self, number: Int) -> Bool { @start <= number < @end }

pub fn Span.covers(self, other: Span) -> Bool { @start <= other.start and other.end <= @end }

pub fn Span.overlaps(self, other: Span) -> Bool {
  claim result == any number in @start..@end { other.has(number) }

  max(@start, other.start) < min(@end, other.end)
}

pub fn Span.plus(self, amount: Size) -> Span { Span { start: @start + amount, end: @end + amount } }

pub fn Span.minus(self, amount: Size) -> Span {
  require amount <= @start

  Span { start: @start - amount, end: @end - amount }
}

// Returns what's left of 0..end on each side of this span.
pub fn Span.gaps(self, end: Size) -> [Span; 2] {
  require @end <= end

  [Span { start: 0, end: @start }, Span { start: @end, end }]
}

// Returns the units of the given size that hold any of these numbers, such as the pages that a run
// of bytes touches.
pub fn Span.touched(self, unit: Size) -> Span {
  require unit > 0
  claim every number in @start..@end { result.has(number / unit) }

  if @start == @end { return nothing }
  Span { start: @start / unit, end: (@end + (unit - 1)) / unit }
}

// Returns the pages that lie wholly inside these bytes. Only those may be shared with a receiver.
pub fn Span.whole_pages(self) -> Span {
  claim every page: Size {
    result.has(page) == (@start <= page * page_size and (page + 1) * page_size <= @end)
  }

  start = (@start + page_size - 1) / page_size
  end = @end / page_size
  if start < end { Span { start, end } } else { nothing }
}

// Returns the part of these bytes that's in a page, as offsets from the start of that page.
pub fn Span.in_page(self, page: Size) -> Span {
  claim result.end <= page_size
  claim every offset in 0..page_size { result.has(offset) == @has(page * page_size + offset) }

  base = page * page_size
  Span { start: (@start - base).clamp(0, page_size), end: (@end - base).clamp(0, page_size) }
}
