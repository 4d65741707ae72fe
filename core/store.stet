// Holds what's in each physical page, and spends as little as it can on zeros.
//
// A page gets a cell of 4,096 real bytes when it's first written, and gives it back when it's
// cleared. Until then it reads from cell 0, which is always blank. Each cell also notes which part
// of it has been written, so that copying it or wiping it can skip the rest.
import ./bits { Bits }
import ./span { Span, page_size }

// The number of a physical page.
pub type Page = Size

type Cell = u32

const blank: Cell = 0

// A store starts with this many cells, and adds more as they're needed.
const first_cells = 256

// A copy of this many bytes is worth sharing among the cores, in chunks of the second size.
pub const parallel_bytes = 256 << 10
pub const chunk_bytes = 64 << 10

// The offsets in a cell outside which it's all zeros.
data Written { start: u16 = 0, end: u16 = 0 }

// Which cells no page has. Every cell below `lowest` is in use.
data Spares { cells: Size, in_use: Bits, lowest: Size = 1 }

// The lowest cell is taken, which keeps the store small and its cells in the processor's cache.
fn Spares.take_one(edit self) -> Cell {
  claim result >= old @lowest and @lowest > 0 and not (old @in_use).holds(result)
  claim every cell: Int {
    @in_use.holds(cell) == ((old @in_use).holds(cell) or cell == result)
  }

  cell = @in_use.first_absent(Span { start: @lowest, end: @cells })
  @in_use.add(cell)
  @lowest = cell + 1
  Cell(cell)
}

fn Spares.give_back(edit self, cell: Cell) {
  @in_use.remove(cell)
  @lowest = min(@lowest, cell)
}

pub type Store {
  cell_of: List<Cell>,  // For each page.
  has_cell: Bits,       // The same, in a form that's quick to search.
  bytes: List<u8>,
  written: List<Written>,  // For each cell.
  spares: Spares,
}
  // No two pages share a cell, apart from the blank one.
  claim every cell in @cell_of { cell == blank or @spares.in_use.holds(cell) }
  claim every a in 0..@cell_of.size, b in 0..a {
    @cell_of[a] == blank or @cell_of[a] != @cell_of[b]
  }
  claim @spares.lowest > 0 and not @spares.in_use.holds(blank)
  claim every page, cell in @cell_of { cell == blank or @has_cell.holds(page) }
  // A cell is all zeros outside its written part, and the blank cell has no such part.
  claim every at in 0..@bytes.size { @bytes[at] == 0 or @is_written(at) }
  claim every at in 0..page_size { not @is_written(at) }
  claim every part in @written { part.end <= page_size }

spec fn Store.is_written(self, at: Int) -> Bool {
  @written.get(at / page_size) is some(part) and part.start <= at % page_size < part.end
}

// Whether a byte is written, and will stay so while other pages are prepared.
spec fn Store.is_prepared(self, at: Int) -> Bool {
  @is_written(at) and @spares.in_use.holds(at / page_size)
}

// Where in `bytes` a page has an offset.
spec fn Store.place(self, page: Int, offset: Int) -> Int {
  Int(@cell_of.get(page) else blank) * page_size + offset
}

// What a page has at an offset.
pub spec fn Store.byte(self, page: Int, offset: Int) -> Int {
  @bytes.get(@place(page, offset)) else 0
}

// What's at a physical address.
pub spec fn Store.byte_at(self, address: Int) -> Int {
  @byte(address / page_size, address % page_size)
}

// Whether a page has no cell, and so is all zeros.
pub spec fn Store.is_blank(self, page: Int) -> Bool {
  claim if result {
    every at in 0..page_size { @byte(page, at) == 0 }
  }

  (@cell_of.get(page) else blank) == blank
}

// Whether a page is just as it was in an earlier store.
pub spec fn Store.keeps(self, earlier: Store, page: Int) -> Bool {
  @is_blank(page) == earlier.is_blank(page)
    and every at in 0..page_size { @byte(page, at) == earlier.byte(page, at) }
}

// What's at a position once some contents have been put at `start`, given what was there before.
pub spec fn overwritten(before: Int, position: Int, start: Int, contents: [u8]) -> Int {
  if start <= position < start + contents.size { contents[position - start] } else { before }
}

// Makes a store whose pages are all zeros. Page 0 is never written, so there's a cell for the rest.
pub fn Store.new(pages: Size) -> Store {
  claim every page: Int { result.is_blank(page) }

  cells = min(pages, first_cells)
  Store {
    cell_of: List.filled(pages, blank),
    has_cell: Bits.new(pages),
    bytes: List.filled(cells * page_size, u8(0)),
    written: List.filled(cells, Written {}),
    spares: Spares { cells: pages, in_use: Bits.new(pages) },
  }
}

pub fn Store.contents(self, page: Page) -> [u8] {
  claim result.size == page_size and every at in 0..page_size { result[at] == @byte(page, at) }

  @bytes.chunk(@cell_of[page], page_size)
}

// Writes to part of a page.
pub fn Store.write(edit self, page: Page, offset: Size, contents: [u8]) {
  require 0 < contents.size <= page_size - offset
  claim every at in 0..page_size {
    @byte(page, at) == overwritten((old self).byte(page, at), at, offset, contents)
  }

  claim every other: Int { other == page or @keeps(old self, other) }

  start = @prepare(page, Span { start: offset, end: offset + contents.size }) + offset
  @bytes[start..start + contents.size].copy_from(contents)
}

// Writes to consecutive pages, starting at an offset in the first.
pub fn Store.write_run(edit self, first: Page, offset: Size, contents: [u8]) {
  require offset < page_size
  spec address = first * page_size + offset
  claim every page: Int {
    every at in 0..page_size {
      @byte(page, at)
        == overwritten((old self).byte(page, at), page * page_size + at, address, contents)
    }
  }

  claim every page: Int {
    (first <= page and page * page_size < address + contents.size)
      or @is_blank(page) == (old self).is_blank(page)
  }

  // Pages that were first written together usually have consecutive cells, and get a single copy.
  all = Span { start: offset, end: offset + contents.size }
  var done = 0, prepared = 0, target = 0
  for number in 0..all.touched(page_size).end {
    invariant prepared >= 0 and every at in target..target + prepared { @is_prepared(at) }
    invariant done >= 0 and done + prepared == (number * page_size - offset).clamp(0, contents.size)
    invariant @is_written_but(old self, address, contents[..done], prepared)

    // The bytes that are prepared may still be another page's, and one copy will cover them all.
    invariant @are_together(address + done, prepared, target)

    part = all.in_page(number)
    start = @prepare(first + number, part) + part.start
    if start != target + prepared {
      proof nothing_else_is_there(self, address + done, prepared, target)
      @fill_prepared(target, contents[done..done + prepared])
      (done, prepared, target) = (done + prepared, 0, start)
    }

    prepared += part.size()
  }

  proof nothing_else_is_there(self, address + done, prepared, target)
  @fill_prepared(target, contents[done..done + prepared])
}

// Whether the bytes at some physical addresses are next to each other in `bytes`, from `start`.
spec fn Store.are_together(self, address: Int, size: Int, start: Int) -> Bool {
  every page: Int {
    every at in 0..page_size {
      if address <= page * page_size + at < address + size {
        not @is_blank(page) and @place(page, at) - start == page * page_size + at - address
      }
    }
  }
}

// Whether some contents have been written at a physical address, and nothing else has changed but
// the next few bytes, which are pending.
spec fn Store.is_written_but(
  self,
  earlier: Store,
  address: Int,
  contents: [u8],
  pending: Int,
) -> Bool {
  every page: Int {
    every at in 0..page_size {
      0 <= page * page_size + at - address - contents.size < pending
        or @byte(page, at)
          == overwritten(earlier.byte(page, at), page * page_size + at, address, contents)
    }
  }
}

// No other page has a byte among some that are together, since no two pages share a cell.
proof fn nothing_else_is_there(store: Store, address: Int, size: Int, start: Int) {
  require address >= 0, store.are_together(address, size, start)
  require size <= 0 or address + size <= store.cell_of.size * page_size
  claim every page: Int {
    every at in 0..page_size {
      if start <= store.place(page, at) < start + size {
        page * page_size + at - address == store.place(page, at) - start
      }
    }
  } by {
    spec twin = address + store.place(page, at) - start
    prove store.place(twin / page_size, twin % page_size) == store.place(page, at)
  }
}

fn Store.fill_prepared(edit self, start: Size, contents: [u8]) {
  proved require every at in start..start + contents.size { @is_written(at) }
  claim identical(self, Store { ..old self, bytes: @bytes }) and @bytes.size == old @bytes.size
  claim every page: Int {
    every at in 0..page_size {
      @byte(page, at) == overwritten((old self).byte(page, at), @place(page, at), start, contents)
    }
  }

  copy_bytes(edit @bytes[start..start + contents.size], contents)
}

fn copy_bytes(edit to: [u8], from: [u8]) {
  require to.size == from.size
  claim to == from

  if from.size < parallel_bytes { return to.copy_from(from) }
  to.parallel_chunks(chunk_bytes, (at, edit chunk) => chunk.copy_from(from[at..at + chunk.size]))
}

// Appends some bytes of consecutive pages, starting at an offset in the first.
pub fn Store.append_run(self, first: Page, offset: Size, size: Size, edit contents: List<u8>) {
  spec address = first * page_size + offset - old contents.size
  claim contents.size == old contents.size + size
  claim every at, byte in contents {
    byte == if at < old contents.size { (old contents)[at] } else { @byte_at(address + at) }
  }

  @read_run(first, offset, size, (done, piece) => {
    invariant contents.size == old contents.size + done
    invariant every at, byte in contents {
      byte == if at < old contents.size { (old contents)[at] } else { @byte_at(address + at) }
    }

    contents.extend(piece)
  })
}

// Fills `contents` from consecutive pages, starting at an offset in the first.
pub fn Store.copy_run(self, first: Page, offset: Size, edit contents: [u8]) {
  spec address = first * page_size + offset
  claim every at, byte in contents { byte == @byte_at(address + at) }

  @read_run(first, offset, contents.size, (done, piece) => {
    invariant done <= contents.size
      and every at in 0..done { contents[at] == @byte_at(address + at) }

    contents[done..done + piece.size].copy_from(piece)
  })
}

// Reads from consecutive pages, by calling visit with as many bytes at a time as are together, and
// with how many came before them.
inline fn Store.read_run(self, first: Page, offset: Size, size: Size, visit: fn(Int, [u8])) {
  require offset < page_size

  all = Span { start: offset, end: offset + size }
  spec address = first * page_size + offset
  var start = Int(@cell_of[first]) * page_size + offset, end = start, done = 0
  for number in 0..all.touched(page_size).end {
    invariant 0 <= start <= end
      and done >= 0
      and done + end - start == (number * page_size - offset).clamp(0, size)
    invariant every at in start..end {
      (@bytes.get(at) else 0) == @byte_at(address + done + at - start)
    }

    part = all.in_page(number)
    next = Int(@cell_of[first + number]) * page_size + part.start
    if next != end {
      visit(done, @bytes[start..end])
      (done, start) = (done + end - start, next)
    }

    end = next + part.size()
  }

  visit(done, @bytes[start..end])
}

// Copies part of one page to the same place in another, which has been cleared.
pub fn Store.copy_part(edit self, from: Page, to: Page, part: Span) {
  require from != to, @cell_of[to] == blank
  claim every at in 0..page_size {
    @byte(to, at) == if part.has(at) { (old self).byte(from, at) } else { 0 }
  }

  claim every page: Int { page == to or @keeps(old self, page) }

  source = @cell_of[from]
  start = max(part.start, @written[source].start)
  end = min(part.end, @written[source].end)
  if start >= end { return }
  target = @prepare(to, Span { start, end })
  @bytes.copy_items(Int(source) * page_size + start, target + start, end - start)
}

// Makes some pages all zeros.
pub fn Store.clear(edit self, pages: Span) {
  claim every page: Int {
    if pages.has(page) { @is_blank(page) } else { @keeps(old self, page) }
  }

  var page = @has_cell.first_present(pages)
  while page < pages.end {
    invariant pages.start <= page <= pages.end
    invariant every other: Int {
      if pages.start <= other < page { @is_blank(other) } else { @keeps(old self, other) }
    }

    @clear_page(page)
    page = @has_cell.first_present(Span { start: page + 1, end: pages.end })
  }
}

pub fn Store.clear_page(edit self, page: Page) {
  claim @is_blank(page) and every other: Int { other == page or @keeps(old self, other) }

  if @cell_of[page] == blank { return }
  @has_cell.remove(page)
  @spares.give_back(replace(edit @cell_of[page], blank))
}

// Returns where a page starts in `bytes`. The caller has to overwrite all of the given part, which
// may still hold another page's old bytes.
inline fn Store.prepare(edit self, page: Page, part: Span) -> Size {
  require part.end <= page_size
  claim @cell_of.size == old @cell_of.size and page < @cell_of.size
  claim @cell_of[page] != blank and result == @cell_of[page] * page_size
  claim every other in 0..@cell_of.size { other == page or @cell_of[other] == old @cell_of[other] }
  claim every at in result + part.start..result + part.end { @is_prepared(at) }
  claim every at: Size {
    if (old self).is_prepared(at) { @is_prepared(at) }
  }

  claim every other in 0..@cell_of.size, at in 0..page_size {
    (other == page and part.has(at)) or @byte(other, at) == (old self).byte(other, at)
  }

  var cell = @cell_of[page]
  var now = Written { start: u16(part.start), end: u16(part.end) }
  if cell == blank {
    cell = @spares.take_one()
    if cell == @written.size { @grow() }
    @cell_of[page] = cell
    @has_cell.add(page)
    stale = @written[cell]
    if stale.start < now.start or stale.end > now.end {
      @bytes.chunk(cell, page_size)[stale.start..stale.end].fill(0)
    }
  } else {
    earlier = @written[cell]
    now = Written { start: min(earlier.start, now.start), end: max(earlier.end, now.end) }
  }

  @written[cell] = now
  Int(cell) * page_size
}

// Adds a cell. A machine may be far larger than its host, so there's only room for the most pages
// that have been written at once.
fn Store.grow(edit self) {
  @bytes.grow_by(page_size, 0)
  @written.push(Written {})
}
