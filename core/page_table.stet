// The part of an address space's page table that maps one buffer.
//
// It has two levels, as on x86-64. Each page has an entry that says where it is in physical memory,
// and each 512 pages have a directory entry that says what the process may do with them. No two
// buffers share a directory entry, so access to a large one is changed by a few edits.
import ./costs { Work }
import ./memory { Memory, Page, no_page }
import ./span { Span, page_size }

pub const pages_per_directory_entry = 512
pub const directory_entry_bytes = pages_per_directory_entry * page_size

pub type Access = closed | read_only | read_write

// An entry is write-protected for as long as any loan has bytes under it.
type DirectoryEntry { access: Access = :closed, loans: Size = 0 }

pub type PageTable {
  pub readonly base: Size,  // The virtual address of the first page.
  pub readonly pages: List<Page>,
  directory: List<DirectoryEntry>,
  has_holes: Bool = false,  // This saves searching the entries of most tables.
}

// Makes a table that's closed, and maps nothing.
pub fn PageTable.new(base: Size, page_count: Size) -> PageTable {
  require page_count > 0

  directory = List.filled(page_count.ceil_div(pages_per_directory_entry), DirectoryEntry {})
  PageTable { base, pages: List.filled(page_count, no_page), directory }
}

// Returns the numbers that this table's directory entries have in the whole address space.
pub fn PageTable.slots(self) -> Span {
  first = @base / directory_entry_bytes
  Span { start: first, end: first + @directory.size }
}

pub fn PageTable.access(self) -> Access { @directory[0].access }

pub fn PageTable.set_access(edit self, access: Access, edit work: Work) {
  for edit entry in @directory { entry.access = access }
  work.directory_edits += @directory.size
}

// Whether any page of these bytes has been given away. They're counted from the table's base.
pub fn PageTable.has_hole_in(self, bytes: Span) -> Bool {
  entries = bytes.touched(page_size)
  @has_holes and @pages[entries.start..entries.end].has(no_page)
}

// Whether the hardware would let a write to these bytes through, with no fault.
pub fn PageTable.is_writable(self, bytes: Span) -> Bool {
  entries = bytes.touched(directory_entry_bytes)
  @directory[entries.start..entries.end].all(
    entry => entry.access == :read_write and entry.loans == 0
  )
}

pub fn PageTable.protect(edit self, bytes: Span, edit work: Work) {
  entries = bytes.touched(directory_entry_bytes)
  for edit entry in @directory[entries.start..entries.end] {
    if entry.access == :read_write and entry.loans == 0 { work.directory_edits += 1 }
    entry.loans += 1
  }
}

// Undoes one call of protect.
pub fn PageTable.unprotect(edit self, bytes: Span, edit work: Work) {
  entries = bytes.touched(directory_entry_bytes)
  for edit entry in @directory[entries.start..entries.end] {
    entry.loans -= 1
    if entry.access == :read_write and entry.loans == 0 { work.directory_edits += 1 }
  }
}

// Returns how many entries would change in a call of remap and then of take_pages. `pages` has an
// item for every entry.
pub fn PageTable.edits_needed(self, remapped: Span, pages: [Page], memory: Memory) -> Size {
  var edits = differences(@pages[remapped.start..remapped.end], pages[remapped.start..remapped.end])
  for run in remapped.gaps(@pages.size) {
    edits += @pages[run.start..run.end].count(page => not memory.is_available(page))
  }

  edits
}

// Points some entries at another table's pages. Those that already do are left alone.
pub fn PageTable.remap(edit self, entries: Span, pages: [Page], edit work: Work) {
  edits = differences(@pages[entries.start..entries.end], pages)
  if edits > 0 { @pages[entries.start..entries.end].copy_from(pages) }
  work.page_edits += edits
}

fn differences(a: [Page], b: [Page]) -> Size {
  require a.size == b.size

  if a == b { return 0 }
  var count = 0
  for index, page in a { count += Int(page != b[index]) }
  count
}

// Gives a free page of its own to each entry that isn't one of the remapped ones. An entry keeps
// the page that it names if that's free, and all of those are taken first so that none is lost to
// another entry.
pub fn PageTable.take_pages(edit self, remapped: Span, edit memory: Memory, edit work: Work) {
  @has_holes = false
  var missing = 0
  for run in remapped.gaps(@pages.size) {
    for edit page in @pages[run.start..run.end] {
      if memory.is_available(page) {
        memory.take_page(page)
      } else {
        page = no_page
        missing += 1
      }
    }
  }

  if missing == 0 { return }
  for edit page in @pages {
    if page == no_page {
      page = memory.take_any()
      work.page_edits += 1
    }
  }
}

// Leaves a hole where some pages were, and doesn't free them.
pub fn PageTable.unmap(edit self, entries: Span, edit work: Work) {
  @pages[entries.start..entries.end].fill(no_page)
  @has_holes = @has_holes or entries.size() > 0
  work.page_edits += entries.size()
}

// Frees every page except those that are some other table's to free.
pub fn PageTable.free_pages(self, foreign: Span, edit memory: Memory) {
  for run in foreign.gaps(@pages.size) {
    for page in @pages[run.start..run.end] {
      if page != no_page { memory.free(page) }
    }
  }
}
