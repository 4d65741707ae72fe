fn span(start: Size, end: Size) -> Span { Span { start, end } }

fn Entries.list(self) -> List<Page> { List.filled_by(@size, entry => @page(entry)) }

fn allocated(size: Size, edit memory: Memory) -> Entries {
  var entries = Entries.new(size), work = Work {}
  entries.take_all(edit memory, edit work)
  entries
}

test "holes split a run, and join each other" {
  var memory = Memory.new(40), work = Work {}
  var entries = allocated(40, edit memory)
  for entry in 0..40 by 2 { entries.unmap(span(entry, entry + 1), edit work) }
  expect entries.list() == List.filled_by(40, entry => entry % 2 * (entry + 1))
  expect entries.has_hole_in(span(21 * 4096, 22 * 4096 + 1))
    and not entries.has_hole_in(span(21 * 4096, 22 * 4096))

  for entry in 1..40 by 2 { entries.unmap(span(entry, entry + 1), edit work) }
  expect entries.runs.size == 1 and work.page_edits == 40
}

test "entries keep the pages that are still free, and only the others are edited" {
  var memory = Memory.new(9), work = Work {}
  var entries = allocated(6, edit memory)
  entries.free_pages(span(0, 6), edit memory)
  memory.take_pages(span(2, 4))
  memory.take_pages(span(6, 7))
  entries.take_all(edit memory, edit work)
  expect entries.list() == [1, 7, 8, 4, 5, 9] and work.page_edits == 3 and memory.free_pages == 0
}

test "a remap edits only the entries that differ" {
  var memory = Memory.new(20), work = Work {}
  var sent = allocated(8, edit memory), received = Entries.new(5)
  received.remap(span(1, 3), sent, 2, edit work)
  expect received.list() == [0, 4, 5, 0, 0] and work.page_edits == 2
  expect received.edits_needed(span(0, 4), sent, 2, memory) == 3

  received.remap(span(0, 4), sent, 2, edit work)
  received.take_ends(span(0, 4), edit memory, edit work)
  expect received.list() == [3, 4, 5, 6, 9] and received.runs.size == 2 and work.page_edits == 5
}
