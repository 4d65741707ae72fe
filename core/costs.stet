// The kinds of work that the machine does, and the table that puts a price on each.

// A count of each kind of work.
pub data Work {
  copied_bytes: Size = 0,
  zeroed_bytes: Size = 0,
  page_edits: Size = 0,       // Changes to the entry for one page.
  directory_edits: Size = 0,  // Changes to the entry that controls access to 512 pages.
  remaps: Size = 0,           // Transfers that were made by remapping.
}

// Returns what has been done since an earlier reading of the same counters.
pub fn Work.since(self, earlier: Work) -> Work {
  Work {
    copied_bytes: @copied_bytes - earlier.copied_bytes,
    zeroed_bytes: @zeroed_bytes - earlier.zeroed_bytes,
    page_edits: @page_edits - earlier.page_edits,
    directory_edits: @directory_edits - earlier.directory_edits,
    remaps: @remaps - earlier.remaps,
  }
}

// Whether this is an earlier reading with just so much more done to pages, and nothing else.
pub spec fn Work.adds(self, earlier: Work, copied: Int, zeroed: Int, page_edits: Int) -> Bool {
  @copied_bytes == earlier.copied_bytes + copied
    and @zeroed_bytes == earlier.zeroed_bytes + zeroed
    and @page_edits == earlier.page_edits + page_edits
    and @directory_edits == earlier.directory_edits
    and @remaps == earlier.remaps
}

pub spec fn Work.adds_edits(self, earlier: Work, page_edits: Int) -> Bool {
  @adds(earlier, 0, 0, page_edits)
}

// The price of one unit of each kind of work. The defaults are in picoseconds, for a machine that
// copies 10 GB a second, but any unit will do.
pub data Costs {
  copied_byte: u32 = 100,
  zeroed_byte: u32 = 50,
  page_edit: u32 = 50_000,
  directory_edit: u32 = 100_000,
  remap: u32 = 2_000_000,  // The fixed part, such as locking two address spaces and flushing a TLB.
}

pub fn Costs.price(self, work: Work) -> i128 {
  i128(work.copied_bytes) * @copied_byte
    + i128(work.zeroed_bytes) * @zeroed_byte
    + i128(work.page_edits) * @page_edit
    + i128(work.directory_edits) * @directory_edit
    + i128(work.remaps) * @remap
}
