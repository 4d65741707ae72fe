// The kinds of work that the machine does, and the table that puts a price on each.

// A Size would be too small. It's only 105 days of the bytes of 8K video, and this is 36 years.
pub type Count = Int where it >= 0

// A count of each kind of work.
pub data Work {
  copied_bytes: Count = 0,
  zeroed_bytes: Count = 0,
  page_edits: Count = 0,       // Changes to the entry for one page.
  directory_edits: Count = 0,  // Changes to the entry that controls access to 512 pages.
  remaps: Count = 0,           // Transfers that were made by remapping.
}

// Returns what has been done since an earlier reading of the same counters.
pub fn Work.since(self, earlier: Work) -> Work {
  Work {
    copied_bytes: @copied_bytes - earlier.copied_bytes,
    zeroed_bytes: @zeroed_bytes - earlier.zeroed_bytes,
    page_edits: @page_edits - earlier.page_edits,
    directory_edits: @directory_edits - earlier.directory_edits,
    remaps: @remaps - earlier.remaps,
  }
}

// Whether this is an earlier reading with just so much more done to pages, and nothing else.
pub spec fn Work.adds(self, earlier: Work, copied: Int, zeroed: Int, page_edits: Int) -> Bool {
  @copied_bytes == earlier.copied_bytes + copied
    and @zeroed_bytes == earlier.zeroed_bytes + zeroed
    and @page_edits == earlier.page_edits + page_edits
    and @directory_edits == earlier.directory_edits
    and @remaps == earlier.remaps
}

pub spec fn Work.adds_edits(self, earlier: Work, page_edits: Int) -> Bool {
  @adds(earlier, 0, 0, page_edits)
}

pub spec fn Work.adds_directory_edits(self, earlier: Work, edits: Int) -> Bool {
  self == Work { ..earlier, directory_edits: @directory_edits }
    and @directory_edits == earlier.directory_edits + edits
}

// Whether this is an estimate, plus the edits that an estimate leaves out.
pub spec fn Work.exceeds(self, estimate: Work, page_edits: Int, directory_edits: Int) -> Bool {
  self == Work { ..estimate, page_edits: @page_edits, directory_edits: @directory_edits }
    and @page_edits == estimate.page_edits + page_edits
    and @directory_edits == estimate.directory_edits + directory_edits
}

// The price of one unit of each kind of work. The defaults are in picoseconds, for a machine that
// copies 10 GB a second, but any unit will do.
pub data Costs {
  copied_byte: u32 = 100,
  zeroed_byte: u32 = 50,
  page_edit: u32 = 50_000,
  directory_edit: u32 = 100_000,
  remap: u32 = 2_000_000,  // The fixed part, such as locking two address spaces and flushing a TLB.
}

pub fn Costs.price(self, work: Work) -> i128 {
  i128(work.copied_bytes) * @copied_byte
    + i128(work.zeroed_bytes) * @zeroed_byte
    + i128(work.page_edits) * @page_edit
    + i128(work.directory_edits) * @directory_edit
    + i128(work.remaps) * @remap
}

// Two amounts of work that exceed their estimates by the same edits differ in price as the
// estimates do.
pub proof fn prices_differ_alike(
  costs: Costs,
  a: Work,
  estimate_a: Work,
  b: Work,
  estimate_b: Work,
) {
  spec page_edits = a.page_edits - estimate_a.page_edits
  spec directory_edits = a.directory_edits - estimate_a.directory_edits

  require a.exceeds(estimate_a, page_edits, directory_edits),
    b.exceeds(estimate_b, page_edits, directory_edits)

  claim costs.price(a) - costs.price(b) == costs.price(estimate_a) - costs.price(estimate_b)
}
