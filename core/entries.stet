// The page entries of one buffer, each of which says where a page is in physical memory.
//
// Entries that name consecutive pages are kept together as a run, so a frame of thousands of pages
// is usually checked or changed in a step or two. Work is still counted for each entry.
import ./costs { Work }
import ./memory { Memory, Page, PageCount, no_page }
import ./span { Span, nothing, page_size }

// The entries from start up to end. The first of them names `page`, unless that's no_page, and then
// they're a hole.
data Run { start: u32, end: u32, page: u32 }

const no_run = Run { start: 0, end: 0, page: 0 }

fn Run.page_at(self, entry: Size) -> Page {
  if @page == no_page { no_page } else { entry - @start + @page }
}

fn Run.pages(self) -> Span { Span { start: @page, end: Int(@page) + (@end - @start) } }

// The pages that are asked for most often. A buffer's first whole page is its first or its second,
// and only the first and the last can be partial.
pub data Landmarks {
  page_count: u32 = 0,
  first_pages: [u32; 2] = [0, 0],
  middle_page: u32 = 0,
  last_page: u32 = 0,
}

pub type Entries {
  pub readonly size: PageCount,
  pub readonly landmarks: Landmarks = Landmarks {},
  main: Run = no_run,       // A copy of the middle run, unless that's a hole.
  runs: List<Run>,          // They're in order, and cover every entry.
  has_holes: Bool = false,  // This saves searching the runs of most tables.
}

// Makes entries that map nothing. They can't be used until they've taken their pages.
pub fn Entries.new(size: PageCount) -> Entries {
  require size > 0

  Entries { size, runs: [Run { start: 0, end: u32(size), page: u32(no_page) }] }
}

pub inline fn Entries.page(self, entry: Size) -> Page {
  if @main.start <= entry < @main.end { return entry - @main.start + @main.page }
  if entry == 0 { @landmarks.first_pages[0] } else { @search_for_page(entry) }
}

// Cuts a span of entries where its runs end, and calls visit with each part and its first page.
pub inline fn Entries.each_run<E>(self, span: Span, visit: fn(Span, Page) fails E) fails E {
  if span.size() == 0 { return }
  var position = @run_at(span.start), start = span.start
  loop {
    run = @runs[position]
    end = min(span.end, run.end)
    visit(Span { start, end }, run.page_at(start))
    if end == span.end { return }
    position += 1
    start = end
  }
}

// Calls visit with the entry and the page at each end that isn't among a buffer's whole pages.
pub inline fn Entries.each_end(self, whole: Span, visit: fn(Size, Page)) {
  require whole.start <= 1, @size - 1 <= whole.end, whole.size() > 0

  if whole.start == 1 { visit(0, @landmarks.first_pages[0]) }
  if whole.end < @size { visit(@size - 1, @landmarks.last_page) }
}

// Whether any page of these bytes has been given away. They're counted from the first page.
pub inline fn Entries.has_hole_in(self, bytes: Span) -> Bool {
  @has_holes and @search_for_hole(bytes)
}

fn Entries.search_for_hole(self, bytes: Span) -> Bool {
  var has_hole = false
  @each_run(bytes.touched(page_size), (_, page) => { has_hole = has_hole or page == no_page })
  has_hole
}

// Returns how many entries would change, if these were remapped and the rest took pages.
pub fn Entries.edits_needed(
  self,
  remapped: Span,
  sent: Entries,
  first: Size,
  memory: Memory,
) -> Size {
  @differences(remapped, sent, first) + @missing_pages(remapped, memory)
}

// Points some entries at the sender's pages, which are counted from its entry `first`. Those that
// already name the right page aren't edits.
pub inline fn Entries.remap(
  edit self,
  remapped: Span,
  sent: Entries,
  first: Size,
  edit work: Work,
) {
  // In a steady stream, the pages are in the main run on both sides.
  is_same = @main.start <= remapped.start
    and remapped.end <= @main.end
    and sent.main.start <= first + remapped.start
    and first + remapped.end <= sent.main.end
    and Int(@main.page) - @main.start == Int(sent.main.page) - sent.main.start + first
  if not is_same { @edit_to_match(remapped, sent, first, edit work) }
}

fn Entries.edit_to_match(edit self, remapped: Span, sent: Entries, first: Size, edit work: Work) {
  edits = @differences(remapped, sent, first)
  if edits == 0 { return }
  @replace(remapped, (edit runs) => {
    sent.each_run(remapped.plus(first), (part, page) => append(edit runs, part.minus(first), page))
  })

  work.page_edits += edits
}

// Gives a free page of its own to each end that isn't remapped.
pub inline fn Entries.take_ends(edit self, remapped: Span, edit memory: Memory, edit work: Work) {
  @has_holes = false
  var are_free = true
  @each_end(remapped, (_, page) => { are_free = are_free & memory.is_available(page) })
  if not are_free { return @mend(remapped, edit memory, edit work) }
  @each_end(remapped, (_, page) => memory.take_page(page))
}

// Gives a free page of its own to every entry.
pub fn Entries.take_all(edit self, edit memory: Memory, edit work: Work) {
  @has_holes = false
  are_free = @runs.all(run => run.page != no_page and memory.are_available(run.pages()))
  if not are_free { return @mend(nothing, edit memory, edit work) }
  for run in @runs { memory.take_pages(run.pages()) }
}

// Gives a page to each entry that isn't remapped, when some of them need other pages. An entry
// keeps the page that it names if that's free, and all of those are taken first so that none is
// lost to another entry.
fn Entries.mend(edit self, remapped: Span, edit memory: Memory, edit work: Work) {
  work.page_edits += @missing_pages(remapped, memory)
  [before, after] = remapped.gaps(@size)
  var kept = List<Run>()
  @each_run(before, (part, page) => keep_if_free(edit kept, part, page, edit memory))
  @each_run(remapped, (part, page) => append(edit kept, part, page))
  @each_run(after, (part, page) => keep_if_free(edit kept, part, page, edit memory))

  @runs.clear()
  for run in kept {
    var start: Size = run.start
    while start < run.end {
      left = Span { start, end: run.end }
      pages = if run.page == no_page {
        memory.take_any(left.size())
      } else {
        pages_from(run.page, left)
      }

      append(edit @runs, Span { start, end: start + pages.size() }, pages.start)
      start += pages.size()
    }
  }

  @update_landmarks()
}

// Leaves a hole where some pages were, and doesn't free them.
pub fn Entries.unmap(edit self, span: Span, edit work: Work) {
  if span.size() == 0 { return }
  @replace(span, (edit runs) => append(edit runs, span, no_page))
  @has_holes = true
  work.page_edits += span.size()
}

// Frees the pages that some entries name, and leaves the entries as they are.
pub fn Entries.free_pages(self, span: Span, edit memory: Memory) {
  @each_run(span, (part, page) => {
    if page != no_page { memory.free(pages_from(page, part)) }
  })
}

// Frees every page except a buffer's whole ones, if those are some other table's to free.
pub inline fn Entries.free_all_but(self, foreign: Span, edit memory: Memory) {
  if foreign.size() > 0 {
    return @each_end(foreign, (_, page) => memory.free_page(page))
  }

  for run in @runs {
    if run.page != no_page { memory.free(run.pages()) }
  }
}

fn Entries.run_at(self, entry: Size) -> Size { @runs.partition_point(run => run.end <= entry) }

fn Entries.search_for_page(self, entry: Size) -> Page { @runs[@run_at(entry)].page_at(entry) }

// Counts the remapped entries that don't name the sender's pages already.
fn Entries.differences(self, remapped: Span, sent: Entries, first: Size) -> Size {
  if remapped.size() == 0 { return 0 }
  ours = @runs_over(remapped)
  theirs = sent.runs_over(remapped.plus(first))
  var count = 0, entry = remapped.start, mine = 0, other = 0
  while entry < remapped.end {
    end = min(remapped.end, min(Int(ours[mine].end), theirs[other].end - first))
    if ours[mine].page_at(entry) != theirs[other].page_at(first + entry) { count += end - entry }
    mine += Int(ours[mine].end == end)
    other += Int(theirs[other].end == first + end)
    entry = end
    if entry < remapped.end and ours[mine].start == entry and theirs[other].start == first + entry {
      // A scattered frame that comes round again has a great many runs, and they all match.
      same = matching_runs(ours[mine..], theirs[other..], first)
      (mine, other) = (mine + same, other + same)
      if same > 0 { entry = ours[mine - 1].end }
    }
  }

  count
}

fn Entries.runs_over(self, span: Span) -> [Run] {
  @runs[@run_at(span.start)..@run_at(span.end - 1) + 1]
}

// Counts how many runs at the start of two lists are the same, but for a shift in their entries.
fn matching_runs(ours: [Run], theirs: [Run], shift: Size) -> Size {
  count = min(ours.size, theirs.size)
  for at in 0..count {
    if ours[at].page != theirs[at].page or Int(ours[at].end) + shift != theirs[at].end { return at }
  }

  count
}

// Counts the entries, apart from the remapped ones, that don't name a free page.
fn Entries.missing_pages(self, remapped: Span, memory: Memory) -> Size {
  var count = 0
  for gap in remapped.gaps(@size) {
    @each_run(gap, (part, page) => {
      count += if page == no_page {
        part.size()
      } else {
        memory.count_taken(pages_from(page, part))
      }
    })
  }

  count
}

// Replaces a span of entries with those that `add` appends. The runs on each side are rebuilt too,
// so that they join the new ones if they can.
fn Entries.replace(edit self, span: Span, add: fn(edit List<Run>)) {
  first = @run_at(max(span.start - 1, 0))
  last = @run_at(min(span.end, @size - 1))
  var runs = List<Run>()
  append(edit runs, Span { start: @runs[first].start, end: span.start }, @runs[first].page)
  add(edit runs)
  append(edit runs, Span { start: span.end, end: @runs[last].end }, @runs[last].page_at(span.end))
  @runs.replace_range(first, last + 1, runs)
  @update_landmarks()
}

fn Entries.update_landmarks(edit self) {
  middle = @runs[@run_at(@size / 2)]
  @main = if middle.page == no_page { no_run } else { middle }
  @landmarks = Landmarks {
    page_count: u32(@size),
    first_pages: [u32(@search_for_page(0)), u32(@search_for_page(min(1, @size - 1)))],
    middle_page: u32(middle.page_at(@size / 2)),
    last_page: u32(@search_for_page(@size - 1)),
  }
}

// Appends some entries, with a hole for each page that's in use. It takes the other pages.
fn keep_if_free(edit runs: List<Run>, span: Span, page: Page, edit memory: Memory) {
  if page == no_page { return append(edit runs, span, no_page) }
  var left = pages_from(page, span)
  while left.size() > 0 {
    free = memory.first_free(left)
    memory.take_pages(free)
    in_use = Span { start: left.start, end: free.start }
    append(edit runs, in_use.plus(span.start).minus(page), no_page)
    append(edit runs, free.plus(span.start).minus(page), free.start)
    left = Span { start: free.end, end: left.end }
  }
}

// Adds the next entries to a list of runs, and joins them to the last run if they carry it on.
fn append(edit runs: List<Run>, span: Span, page: Page) {
  if span.size() == 0 { return }
  if edit runs.last() is some(last) and last.page_at(span.start) == page {
    last.end = u32(span.end)
  } else {
    runs.push(Run { start: u32(span.start), end: u32(span.end), page: u32(page) })
  }
}

// Returns the pages that the entries of one run name, given the first.
fn pages_from(page: Page, span: Span) -> Span { Span { start: page, end: page + span.size() } }
