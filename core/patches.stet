// Decides which of a process's ready mappings aren't used until all of their pages are free.
//
// A mapping that's used while some of its pages are taken gets others in their place. If they've
// gone for good, that patch is the cheapest answer. But if part of every buffer is held for a few
// rounds, then every buffer is patched, and so is each mapping that it passes through. So once the
// pages from one patch have come back, and another buffer has the same gap, patching is paused for
// that size. Its buffers get new mappings until there are enough to go round.
import ./memory { Memory }
import ./span { Span }

// What a buffer was short of. It's the same in each round of a steady stream.
data Gap { page_count: u32, lacked: u32 }

// Some patched buffers, and their total size.
data Tally { buffers: Int = 0, pages: Int = 0 }

// The patches that have filled one gap.
data Series { first_lost: List<Span>, before: Tally, last_excess: i128, count: Int = 1 }

// Buffers that never repeat could have any number of gaps.
const most_remembered = 4096

// A few of theirs are the same by chance, but seldom so many, or one in so many of all the patches.
const beyond_chance = 8

pub type Patches {
  patched: Tally = Tally {},
  series: Map<Gap, Series> = Map(),
  // The paused sizes, each with how many new mappings it may have before it's patched again.
  paused: Map<Size, Int> = Map(),
}

pub fn Patches.new() -> Patches { Patches {} }

pub fn Patches.is_paused(self, page_count: Size) -> Bool { @paused.has(page_count) }

// `excess` is the machine's count of page edits, less those that its partial gifts allow.
pub fn Patches.note_patch(
  edit self,
  page_count: Size,
  take lost: List<Span>,
  excess: i128,
  memory: Memory,
) {
  gap = Gap { page_count: u32(page_count), lacked: u32(lost.sum(pages => pages.size())) }
  patch = Series { first_lost: lost, before: @patched, last_excess: excess }
  @patched = Tally { buffers: @patched.buffers + 1, pages: @patched.pages + page_count }
  edit series = @series.get(gap) else {
    if @series.size == most_remembered { @series.clear() }
    @series[gap] = patch
    return
  }

  lap = patch.before.pages - series.before.pages
  if lap / page_count * (page_count - gap.lacked) > memory.free_pages {
    // Those pages have been away so long that a mapping for each buffer would use up memory.
    series = patch
    return
  }

  // With little memory to spare, new mappings may land on each other's pages. That's only worth the
  // risk if the patches cost more than a steady stream may.
  is_worth_it = 2 * lap <= memory.free_pages or excess > series.last_excess
  series.last_excess = excess
  series.count += 1
  if is_worth_it and series.has_come_round(@patched, memory) { @pause(gap) }
}

fn Series.has_come_round(self, patched: Tally, memory: Memory) -> Bool {
  (@count >= beyond_chance or @count * beyond_chance >= patched.buffers - @before.buffers)
    and @first_lost.all(pages => memory.are_available(pages))
}

// Each patch in the series stands for a mapping that's missing, and the hold may vary.
fn Patches.pause(edit self, gap: Gap) {
  if @paused.size == most_remembered { @paused.clear() }
  @paused.get_or_insert(gap.page_count, 0) += 2 * @series[gap].count
  @series.swap_remove(gap)
}

pub fn Patches.note_new_mapping(edit self, page_count: Size) {
  edit left = @paused.get(page_count) else return
  left -= 1
  if left == 0 { @paused.swap_remove(page_count) }
}
