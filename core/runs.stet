// Lists of runs, each of which stands for some page entries that name consecutive pages.
import ./memory { Page, no_page }
import ./span { Span }

// The entries from start up to end. The first of them names `page`, unless that's no_page, and then
// they're a hole.
pub data Run { start: u32, end: u32, page: u32 }

pub const no_run = Run { start: 0, end: 0, page: 0 }

pub fn Run.page_at(self, entry: Size) -> Page {
  if @page == no_page { no_page } else { entry - @start + @page }
}

pub fn Run.pages(self) -> Span { Span { start: @page, end: Int(@page) + (@end - @start) } }

// The page that's named some way into a run, given its first.
pub spec fn page_after(first: Int, distance: Int) -> Int {
  if first == no_page { no_page } else { first + distance }
}

// Whether some runs are in order, and have each entry from start up to end just once.
pub spec fn are_tiled(runs: [Run], start: Int, end: Int) -> Bool {
  if runs.is_empty() { return start == end }
  runs[0].start == start
    and runs[runs.size - 1].end == end
    and every run in runs { start <= run.start < run.end <= end }
    and every i in 1..runs.size { runs[i - 1].end == runs[i].start }
    and every j in 0..runs.size, i in 0..j { runs[i].end <= runs[j].start }
}

// The page that an entry names, or no_page if no run has that entry.
pub spec fn named(runs: [Run], entry: Int) -> Int {
  opaque

  claim result >= 0

  run = runs.first_where(each => each.start <= entry < each.end) else return no_page
  page_after(run.page, entry - run.start)
}

// Whether some entries name consecutive pages, or are all a hole.
pub spec fn is_run(runs: [Run], start: Int, end: Int, page: Int) -> Bool {
  every entry in start..end { named(runs, entry) == page_after(page, entry - start) }
}

pub proof fn each_run_is_named(runs: [Run], start: Int, end: Int) {
  require are_tiled(runs, start, end)
  claim every run in runs { is_run(runs, run.start, run.end, run.page) }
}

// Where the run that has an entry is.
pub spec fn position_of(runs: [Run], entry: Int) -> Int {
  runs.find_where(run => entry < run.end) else runs.size
}

pub proof fn entry_has_run(runs: [Run], start: Int, end: Int, entry: Int) {
  require are_tiled(runs, start, end), start <= entry < end
  claim runs.get(position_of(runs, entry)) is some(run)
    and run.start <= entry < run.end
    and named(runs, entry) == page_after(run.page, entry - run.start)
}

pub fn run_at(runs: [Run], entry: Size) -> Size {
  claim result <= runs.size
  claim result == runs.size or entry < runs[result].end
  claim result == 0 or runs[result - 1].end <= entry

  runs.partition_point(run => run.end <= entry)
}

pub fn page_in(runs: [Run], entry: Size) -> Page {
  proved require are_tiled(runs, 0, end_of(runs))
  claim entry < end_of(runs) and result == named(runs, entry)

  runs[run_at(runs, entry)].page_at(entry)
}

// Where some runs start, or would if there were any.
pub spec fn start_of(runs: [Run], otherwise: Int) -> Int {
  if runs.is_empty() { otherwise } else { runs[0].start }
}

// Where some runs end.
pub spec fn end_of(runs: [Run]) -> Int {
  if runs.last() is some(last) { last.end } else { 0 }
}

// Adds the next entries to a list of runs, and joins them to the last run if they carry it on.
pub fn append(edit runs: List<Run>, span: Span, page: Page) {
  spec start = start_of(old runs, span.start)
  claim if are_tiled(old runs, start, span.start) {
    are_tiled(runs, start, span.end) and is_run(runs, span.start, span.end, page)
  }

  claim if are_tiled(old runs, start, span.start) {
    every entry in start..span.start { named(runs, entry) == named(old runs, entry) }
  }

  if span.size() == 0 { return }
  if edit runs.last() is some(last) and last.page_at(span.start) == page {
    last.end = u32(span.end)
  } else {
    runs.push(Run { start: u32(span.start), end: u32(span.end), page: u32(page) })
  }
}

// Starts the runs that are to replace a span of entries. The runs on each side of it are rebuilt
// too, so that they join the new ones if they can.
pub fn lead_in(runs: [Run], span: Span) -> List<Run> {
  proved require are_tiled(runs, 0, end_of(runs)) and span.start < end_of(runs)
  claim leads_in(result, runs, span) and are_tiled(result, start_of(result, span.start), span.start)

  before = runs[run_at(runs, max(span.start - 1, 0))]
  var others = List<Run>()
  append(edit others, Span { start: before.start, end: span.start }, before.page)
  others
}

// Whether some runs start where one of a list's does, and agree with it as far as a span.
pub spec fn leads_in(others: [Run], runs: [Run], span: Span) -> Bool {
  start = start_of(others, span.start)
  any run in runs {
    run.start == start and run.start <= max(span.start - 1, 0) < run.end
  } and every entry in start..span.start { named(others, entry) == named(runs, entry) }
}

// Replaces a span of entries with those that were appended to its lead-in.
pub fn replace_span(edit runs: List<Run>, span: Span, take others: List<Run>) {
  spec size = end_of(old runs)
  proved require are_tiled(runs, 0, end_of(runs)) and span.start < span.end <= end_of(runs)
  proved require leads_in(others, runs, span)
    and are_tiled(others, start_of(others, span.start), span.end)
  claim are_tiled(runs, 0, size)
  claim every entry in 0..size {
    named(runs, entry)
      == if span.has(entry) { named(others, entry) } else { named(old runs, entry) }
  }

  proof each_run_is_named(runs, 0, size)
  first = run_at(runs, max(span.start - 1, 0))
  last = run_at(runs, min(span.end, runs[runs.size - 1].end - 1))
  append(edit others, Span { start: span.end, end: runs[last].end }, runs[last].page_at(span.end))
  splice(edit runs, first, last, others)
}

// Replaces the runs from first to last with others that have the same entries.
fn splice(edit runs: List<Run>, first: Size, last: Size, take others: List<Run>) {
  spec size = end_of(old runs)
  spec start = (old runs)[first].start
  spec end = (old runs)[last].end
  proved require first <= last < runs.size and are_tiled(runs, 0, end_of(runs))
  proved require are_tiled(others, runs[first].start, runs[last].end)
  claim are_tiled(runs, 0, size)
  claim every entry in 0..size {
    named(runs, entry)
      == if start <= entry < end { named(others, entry) } else { named(old runs, entry) }
  }

  spec added = others
  runs.replace_range(first, last + 1, others)
  prove every entry in 0..size {
    named(runs, entry)
      == if start <= entry < end { named(added, entry) } else { named(old runs, entry) }
  } by {
    entry_has_run(runs, 0, size, entry)
  }
}

// Some of a list's runs, which name the same pages as they do there.
pub fn runs_over(runs: [Run], span: Span) -> [Run] {
  proved require not runs.is_empty() and are_tiled(runs, 0, end_of(runs)) and span.size() > 0
  claim are_part_of(result, runs) and result[0].start <= span.start < result[0].end
  claim span.end <= result[result.size - 1].end

  runs[run_at(runs, span.start)..run_at(runs, span.end - 1) + 1]
}

pub spec fn are_part_of(part: [Run], runs: [Run]) -> Bool {
  not part.is_empty()
    and every i in 1..part.size { part[i - 1].end == part[i].start }
    and every run in part {
      run.start < run.end and is_run(runs, run.start, run.end, run.page)
    }
}
