// The part of an address space's page table that maps one buffer.
//
// It has two levels, as on x86-64. Each page has an entry that says where it is in physical memory,
// and each 512 pages have a directory entry that says what the process may do with them. No two
// buffers share a directory entry, so access to a large one is changed by a few edits.
import ./costs { Work }
import ./entries { Entries }
import ./span { Span, page_size }

pub const pages_per_directory_entry = 512
pub const directory_entry_bytes = pages_per_directory_entry * page_size

pub type Access = closed | read_only | read_write

// An entry is write-protected for as long as any loan has bytes under it.
type DirectoryEntry { access: Access = :closed, loans: Size = 0 }

pub type PageTable {
  pub readonly base: Size,  // The virtual address of the first page.
  pub entries: Entries,
  directory: List<DirectoryEntry>,
}

// Makes a table that's closed, and maps nothing.
pub fn PageTable.new(base: Size, page_count: Size) -> PageTable {
  require page_count > 0

  directory = List.filled(page_count.ceil_div(pages_per_directory_entry), DirectoryEntry {})
  PageTable { base, entries: Entries.new(page_count), directory }
}

// Returns the numbers that this table's directory entries have in the whole address space.
pub fn PageTable.slots(self) -> Span {
  first = @base / directory_entry_bytes
  Span { start: first, end: first + @directory.size }
}

pub fn PageTable.access(self) -> Access { @directory[0].access }

pub fn PageTable.set_access(edit self, access: Access, edit work: Work) {
  for edit entry in @directory { entry.access = access }
  work.directory_edits += @directory.size
}

// Whether the hardware would let a write to these bytes through, with no fault.
pub fn PageTable.is_writable(self, bytes: Span) -> Bool {
  entries = bytes.touched(directory_entry_bytes)
  @directory[entries.start..entries.end].all(
    entry => entry.access == :read_write and entry.loans == 0
  )
}

pub fn PageTable.protect(edit self, bytes: Span, edit work: Work) {
  entries = bytes.touched(directory_entry_bytes)
  for edit entry in @directory[entries.start..entries.end] {
    if entry.access == :read_write and entry.loans == 0 { work.directory_edits += 1 }
    entry.loans += 1
  }
}

// Undoes one call of protect.
pub fn PageTable.unprotect(edit self, bytes: Span, edit work: Work) {
  entries = bytes.touched(directory_entry_bytes)
  for edit entry in @directory[entries.start..entries.end] {
    entry.loans -= 1
    if entry.access == :read_write and entry.loans == 0 { work.directory_edits += 1 }
  }
}
