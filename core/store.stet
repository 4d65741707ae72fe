// Holds what's in each physical page, and spends as little as it can on zeros.
//
// A page gets a cell of 4,096 real bytes when it's first written, and gives it back when it's
// cleared. Until then it reads from cell 0, which is always blank. Each cell also notes which part
// of it has been written, so that copying it or wiping it can skip the rest.
import ./bits { Bits }
import ./span { Span, page_size }

// The number of a physical page.
pub type Page = Size

type Cell = u32

const blank: Cell = 0

// A store starts with this many cells, and adds more as they're needed.
const first_cells = 256

// A copy of this many bytes is worth sharing among the cores, in chunks of the second size.
pub const parallel_bytes = 256 << 10
pub const chunk_bytes = 64 << 10

// The offsets in a cell outside which it's all zeros.
data Written { start: u16 = 0, end: u16 = 0 }

// Which cells no page has. Every cell below `lowest` is in use.
data Spares { cells: Size, in_use: Bits, lowest: Size = 1 }

// The lowest cell is taken, which keeps the store small and its cells in the processor's cache.
fn Spares.take_one(edit self) -> Cell {
  claim result >= old @lowest and @lowest > 0 and not (old @in_use).holds(result)
  claim every cell: Int {
    @in_use.holds(cell) == ((old @in_use).holds(cell) or cell == result)
  }

  cell = @in_use.first_absent(Span { start: @lowest, end: @cells })
  @in_use.add(cell)
  @lowest = cell + 1
  Cell(cell)
}

fn Spares.give_back(edit self, cell: Cell) {
  @in_use.remove(cell)
  @lowest = min(@lowest, cell)
}

pub type Store {
  cell_of: List<Cell>,  // For each page.
  has_cell: Bits,       // The same, in a form that's quick to search.
  bytes: List<u8>,
  written: List<Written>,  // For each cell.
  spares: Spares,
}
  // No two pages share a cell, apart from the blank one.
  claim every cell in @cell_of { cell == blank or @spares.in_use.holds(cell) }
  claim every a in 0..@cell_of.size, b in 0..a {
    @cell_of[a] == blank or @cell_of[a] != @cell_of[b]
  }
  claim @spares.lowest > 0 and not @spares.in_use.holds(blank)
  // A cell is all zeros outside its written part, and the blank cell has no such part.
  claim every at in 0..@bytes.size { @bytes[at] == 0 or @is_written(at) }
  claim every at in 0..page_size { not @is_written(at) }
  claim every part in @written { part.end <= page_size }

spec fn Store.is_written(self, at: Int) -> Bool {
  @written.get(at / page_size) is some(part) and part.start <= at % page_size < part.end
}

// Whether a byte is written, and will stay so while other pages are prepared.
spec fn Store.is_prepared(self, at: Int) -> Bool {
  @is_written(at) and @spares.in_use.holds(at / page_size)
}

spec fn Store.byte(self, page: Int, offset: Int) -> Int {
  @bytes.get(Int(@cell_of.get(page) else 0) * page_size + offset) else 0
}

// Makes a store whose pages are all zeros. Page 0 is never written, so there's a cell for the rest.
pub fn Store.new(pages: Size) -> Store {
  cells = min(pages, first_cells)
  Store {
    cell_of: List.filled(pages, blank),
    has_cell: Bits.new(pages),
    bytes: List.filled(cells * page_size, u8(0)),
    written: List.filled(cells, Written {}),
    spares: Spares { cells: pages, in_use: Bits.new(pages) },
  }
}

pub fn Store.contents(self, page: Page) -> [u8] {
  claim result.size == page_size and every at in 0..page_size { result[at] == @byte(page, at) }

  @bytes.chunk(@cell_of[page], page_size)
}

// Writes to part of a page.
pub fn Store.write(edit self, page: Page, offset: Size, contents: [u8]) {
  require 0 < contents.size <= page_size - offset

  start = @prepare(page, Span { start: offset, end: offset + contents.size }) + offset
  @bytes[start..start + contents.size].copy_from(contents)
}

// Writes to consecutive pages, starting at an offset in the first.
pub fn Store.write_run(edit self, first: Page, offset: Size, contents: [u8]) {
  require offset < page_size

  // Pages that were first written together usually have consecutive cells, and get a single copy.
  all = Span { start: offset, end: offset + contents.size }
  var done = 0, prepared = 0, target = 0
  for number in 0..all.touched(page_size).end {
    invariant prepared >= 0 and every at in target..target + prepared { @is_prepared(at) }

    part = all.in_page(number)
    start = @prepare(first + number, part) + part.start
    if start != target + prepared {
      @fill_prepared(target, contents[done..done + prepared])
      (done, prepared, target) = (done + prepared, 0, start)
    }

    prepared += part.size()
  }

  @fill_prepared(target, contents[done..done + prepared])
}

fn Store.fill_prepared(edit self, start: Size, contents: [u8]) {
  proved require every at in start..start + contents.size { @is_written(at) }

  copy_bytes(edit @bytes[start..start + contents.size], contents)
}

fn copy_bytes(edit to: [u8], from: [u8]) {
  if from.size < parallel_bytes { return to.copy_from(from) }
  to.parallel_chunks(chunk_bytes, (at, edit chunk) => chunk.copy_from(from[at..at + chunk.size]))
}

// Reads from consecutive pages, by calling visit with as many bytes at a time as are together.
pub inline fn Store.read_run(self, first: Page, offset: Size, size: Size, visit: fn([u8])) {
  all = Span { start: offset, end: offset + size }
  var start = Int(@cell_of[first]) * page_size + offset, end = start
  for number in 0..all.touched(page_size).end {
    part = all.in_page(number)
    next = Int(@cell_of[first + number]) * page_size + part.start
    if next != end {
      visit(@bytes[start..end])
      start = next
    }

    end = next + part.size()
  }

  visit(@bytes[start..end])
}

// Copies part of one page to the same place in another, which has been cleared.
pub fn Store.copy_part(edit self, from: Page, to: Page, part: Span) {
  require from != to, @cell_of[to] == blank
  claim every at in 0..page_size {
    @byte(to, at) == if part.has(at) { (old self).byte(from, at) } else { 0 }
  }

  claim every page in 0..@cell_of.size, at in 0..page_size {
    page == to or @byte(page, at) == (old self).byte(page, at)
  }

  source = @cell_of[from]
  start = max(part.start, @written[source].start)
  end = min(part.end, @written[source].end)
  if start >= end { return }
  target = @prepare(to, Span { start, end })
  @bytes.copy_items(Int(source) * page_size + start, target + start, end - start)
}

// Makes some pages all zeros.
pub fn Store.clear(edit self, pages: Span) {
  var page = @has_cell.first_present(pages)
  while page < pages.end {
    @clear_page(page)
    page = @has_cell.first_present(Span { start: page + 1, end: pages.end })
  }
}

pub fn Store.clear_page(edit self, page: Page) {
  if @cell_of[page] == blank { return }
  @has_cell.remove(page)
  @spares.give_back(replace(edit @cell_of[page], blank))
}

// Returns where a page starts in `bytes`. The caller has to overwrite all of the given part, which
// may still hold another page's old bytes.
inline fn Store.prepare(edit self, page: Page, part: Span) -> Size {
  require part.end <= page_size
  claim @cell_of.size == old @cell_of.size and page < @cell_of.size
  claim @cell_of[page] != blank and result == @cell_of[page] * page_size
  claim every other in 0..@cell_of.size { other == page or @cell_of[other] == old @cell_of[other] }
  claim every at in result + part.start..result + part.end { @is_prepared(at) }
  claim every at: Size {
    if (old self).is_prepared(at) { @is_prepared(at) }
  }

  claim every other in 0..@cell_of.size, at in 0..page_size {
    (other == page and part.has(at)) or @byte(other, at) == (old self).byte(other, at)
  }

  var cell = @cell_of[page]
  var now = Written { start: u16(part.start), end: u16(part.end) }
  if cell == blank {
    cell = @spares.take_one()
    if cell == @written.size { @grow() }
    @cell_of[page] = cell
    @has_cell.add(page)
    stale = @written[cell]
    if stale.start < now.start or stale.end > now.end {
      @bytes.chunk(cell, page_size)[stale.start..stale.end].fill(0)
    }
  } else {
    earlier = @written[cell]
    now = Written { start: min(earlier.start, now.start), end: max(earlier.end, now.end) }
  }

  @written[cell] = now
  Int(cell) * page_size
}

// Adds a cell. A machine may be far larger than its host, so there's only room for the most pages
// that have been written at once.
fn Store.grow(edit self) {
  @bytes.grow_by(page_size, 0)
  @written.push(Written {})
}
