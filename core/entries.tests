fn span(start: Size, end: Size) -> Span { Span { start, end } }

fn Entries.list(self) -> List<Page> { List.filled_by(@size, entry => @page(entry)) }

fn allocated(size: Size, edit memory: Memory) -> Entries {
  var entries = Entries.new(size), work = Work {}
  entries.take_all(edit memory, edit work)
  entries
}

test "holes split a run, and join each other" {
  var memory = Memory.new(40)
  var entries = allocated(40, edit memory)
  for entry in 0..40 by 2 { entries.unmap(span(entry, entry + 1)) }
  expect entries.list() == List.filled_by(40, entry => entry % 2 * (entry + 1))
  expect entries.has_hole_in(span(21 * 4096, 22 * 4096 + 1))
    and not entries.has_hole_in(span(21 * 4096, 22 * 4096))

  for entry in 1..40 by 2 { entries.unmap(span(entry, entry + 1)) }
  expect entries.runs.size == 1
}

test "entries keep the pages that are still free, and only the others are edited" {
  var memory = Memory.new(9), work = Work {}
  var entries = allocated(6, edit memory)
  entries.free_pages(span(0, 6), edit memory)
  memory.take_pages(span(2, 4))
  memory.take_pages(span(6, 7))
  entries.take_all(edit memory, edit work)
  expect entries.list() == [1, 7, 8, 4, 5, 9] and work.page_edits == 3 and memory.free_pages == 0
}

test "a remap edits only the entries that differ" {
  var memory = Memory.new(20), work = Work {}
  var sent = allocated(8, edit memory), received = Entries.new(5)
  received.remap(span(1, 3), sent, 2, edit work)
  expect received.list() == [0, 4, 5, 0, 0] and work.page_edits == 2
  expect received.edits_needed(span(0, 4), sent, 2, memory) == 3

  received.remap(span(0, 4), sent, 2, edit work)
  received.take_ends(span(0, 4), edit memory, edit work)
  expect received.list() == [3, 4, 5, 6, 9] and received.runs.size == 2 and work.page_edits == 5
}

// Makes entries from pairs of a run's size and its first page.
fn entries_of(runs: [(u8, u8)]) -> Entries {
  require not runs.is_empty()

  var all = List<Run>(), size = 0
  for (length, page) in runs {
    append(edit all, span(size, size + 1 + length % 3), 1 + page % 8)
    size += 1 + length % 3
  }

  (main, landmarks) = landmarks_of(all, size)
  Entries { size, landmarks, main, runs: all }
}

test "differences are counted as they would be entry by entry" (
  ours: List<(u8, u8)>,
  theirs: List<(u8, u8)>,
  shared: List<(u8, u8)>,
  before: List<(u8, u8)>,
  start: u8,
) {
  received = entries_of(shared + ours + shared + [(2, 0)])
  sent = entries_of(before + shared + theirs + shared + [(2, 0)])
  first = entries_of(before + [(0, 0)]).size - 1
  end = min(received.size, sent.size - first) - start % 2
  remapped = span(Int(start) % end, end)
  expect received.differences(remapped, sent, first) == List
    .filled_by(end, entry => entry)
    .count(
      entry => remapped.has(entry)
        and received.search_for_page(entry) != sent.search_for_page(first + entry)
    )
}
