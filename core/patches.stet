// Decides which of a process's ready mappings wait until all of their pages are free.
//
// A mapping that's used while some of its pages are taken gets others in their place. If they've
// gone for good, that patch is the cheapest answer. But if part of every buffer is held for a few
// rounds, then every buffer is patched, and so is each mapping that it passes through. So once the
// pages from one patch have come back, and another buffer is short of as many, buffers of that size
// get new mappings until there are enough to go round.
import ./memory { Memory }
import ./shares { fair_share }
import ./span { Span }

// The patches to buffers of one size that each lacked the same number of pages.
data Series { first_lost: List<Span>, patched_before: Int, last_excess: i128 }

// Buffers that never repeat could be patched in any number of ways.
const most_remembered = 4096

pub type Patches {
  patched: Int = 0,  // The total size, in pages, of the buffers that were patched.
  series: Map<(Size, Size), Series> = Map(),
  // The sizes that wait, each with how many new mappings it may have before it's patched again.
  waiting: Map<Size, Int> = Map(),
}

pub fn Patches.new() -> Patches { Patches {} }

pub fn Patches.should_wait(self, page_count: Size) -> Bool { @waiting.has(page_count) }

// `excess` is the machine's count of page edits, less those that its partial gifts allow.
pub fn Patches.note_patch(
  edit self,
  page_count: Size,
  take lost: List<Span>,
  excess: i128,
  memory: Memory,
) {
  if @series.size + @waiting.size >= most_remembered { self = Patches {} }
  lacked = lost.sum(pages => pages.size())
  patched_before = @patched
  @patched += page_count
  first = Series { first_lost: lost, patched_before, last_excess: excess }
  edit series = @series.get((page_count, lacked)) else {
    @series[(page_count, lacked)] = first
    return
  }

  lap = patched_before - series.patched_before
  is_over_bound = excess > series.last_excess
  series.last_excess = excess
  if lap / page_count * (page_count - lacked) > memory.free_pages {
    // Those pages have been away so long that a mapping for each buffer would use up memory.
    series = first
  } else if series.first_lost.all(pages => memory.are_available(pages)) {
    // With little memory to spare, new mappings may land on each other's pages. That's only worth
    // the risk if the patches cost more than a steady stream may.
    has_room = 2 * lap <= memory.free_pages
    if has_room or is_over_bound { @waiting[page_count] = most_new_mappings(page_count, memory) }
  }
}

// Waiting has failed if the new mappings go round memory a few times, or pass a fair share.
fn most_new_mappings(page_count: Size, memory: Memory) -> Int {
  min(4 * (memory.free_pages / page_count + 1), fair_share)
}

pub fn Patches.note_new_mapping(edit self, page_count: Size) {
  edit left = @waiting.get(page_count) else return
  left -= 1
  if left == 0 { @waiting.swap_remove(page_count) }
}
