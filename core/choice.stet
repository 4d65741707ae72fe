// Weighs copying against remapping.
import ./costs { Costs, Work }
import ./span { Span, nothing, page_size }

// Remapping still copies any partial pages.
pub type Method = copying | remapping

// Returns the pages that a method puts in the receiver's table without copying them.
pub fn remapped_pages(method: Method, bytes: Span) -> Span {
  // A receiver is never handed a page that has a byte from outside the buffer.
  claim every at: Size {
    if result.has(at / page_size) { bytes.has(at) }
  }

  match method {
    :copying => nothing
    :remapping => bytes.whole_pages()
  }
}

// The facts that decide how one transfer is made.
pub data Choice {
  bytes: Span,
  free_pages: Size,
  only: Method?,  // The method that the caller insists on.
  // How many of the receiver's page entries each method would have to edit.
  edits_to_copy: Size,
  edits_to_remap: Size,
}

pub fn Choice.permits(self, method: Method) -> Bool {
  remapped = remapped_pages(method, @bytes).size()
  (@only else method) == method
    and (method == :copying or remapped > 0)
    and @bytes.touched(page_size).size() - remapped <= @free_pages
}

// Returns the work that a method would take. It leaves out the edits to directories and to the
// sender's table, which are the same for both.
pub fn Choice.estimate(self, method: Method) -> Work {
  Work {
    copied_bytes: @bytes.size() - remapped_pages(method, @bytes).size() * page_size,
    zeroed_bytes: @bytes.touched(page_size).size() * page_size - @bytes.size(),
    page_edits: if method == :copying { @edits_to_copy } else { @edits_to_remap },
    remaps: Int(method == :remapping),
  }
}

// Returns the cheaper of the permitted methods. A tie is remapped.
pub fn Choice.cheapest(self, costs: Costs) -> Method? {
  claim (result is none) == (not @permits(:copying) and not @permits(:remapping))
  claim if result is some(chosen) {
    @permits(chosen) and every other: Method {
      if @permits(other) {
        costs.price(@estimate(chosen)) <= costs.price(@estimate(other))
      }
    }
  }

  // Copying needs a reason.
  claim if result == :copying and @permits(:remapping) {
    costs.price(@estimate(:copying)) < costs.price(@estimate(:remapping))
  }

  match (@permits(:copying), @permits(:remapping)) {
    (false, false) => none
    (true, false) => :copying
    (false, true) => :remapping
    (true, true) => {
      is_cheaper = costs.price(@estimate(:copying)) < costs.price(@estimate(:remapping))
      if is_cheaper { :copying } else { :remapping }
    }
  }
}

// Returns the method that's sure to be chosen however many entries each has to edit, if there's an
// obvious one. It usually saves searching for a ready mapping that wouldn't be used.
pub inline fn foregone(bytes: Span, free_pages: Size, only: Method?, costs: Costs) -> Method? {
  spec pages = bytes.touched(page_size).size()
  claim every edits_to_copy: Size, edits_to_remap: Size {
    if result is not none and edits_to_copy <= pages and edits_to_remap <= pages {
      result == Choice { bytes, free_pages, only, edits_to_copy, edits_to_remap }.cheapest(costs)
    }
  } by {
    edits_matter_little(bytes, free_pages, costs, edits_to_copy, edits_to_remap)
  }

  touched = bytes.touched(page_size).size()
  whole = bytes.whole_pages().size()
  if only == :copying { return none }
  if only == :remapping or touched > free_pages {
    return if whole > 0 and touched - whole <= free_pages { :remapping } else { none }
  }

  if whole == 0 { return :copying }
  saving = i128(whole * page_size) * costs.copied_byte - costs.remap
  most_edits = i128(touched) * costs.page_edit
  if saving >= most_edits { :remapping } else if saving < -most_edits { :copying } else { none }
}

// The two methods' prices differ by a fixed amount, give or take an edit to every entry.
proof fn edits_matter_little(
  bytes: Span,
  free_pages: Size,
  costs: Costs,
  edits_to_copy: Size,
  edits_to_remap: Size,
) {
  spec pages = bytes.touched(page_size).size()
  spec saving = bytes.whole_pages().size() * page_size * costs.copied_byte - costs.remap
  spec facts = Choice { bytes, free_pages, only: none, edits_to_copy, edits_to_remap }
  claim costs.price(facts.estimate(:copying)) - costs.price(facts.estimate(:remapping))
    == saving + edits_to_copy * costs.page_edit - edits_to_remap * costs.page_edit
  claim if edits_to_copy <= pages {
    0 <= edits_to_copy * costs.page_edit <= pages * costs.page_edit
  }

  claim if edits_to_remap <= pages {
    0 <= edits_to_remap * costs.page_edit <= pages * costs.page_edit
  }
}
