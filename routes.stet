part of pagelend

// Keeps mappings ready along busy routes, and finds one that suits a new buffer. A search looks at
// just one entry of each. That can only affect how many edits are saved, since all of the entries
// are checked later.

// Finds a ready mapping that has shown these pages before, given which of them are whole.
inline fn Machine.ready_with_pages(
  self,
  process: Process,
  sent: Entries,
  pages: Span,
  whole: Span,
) -> Seat? {
  require whole.size() > 0

  page = sent.page(pages.start + whole.start)
  @spaces.at(process.id).ready.find(pages.size(), marks => marks.first_pages[whole.start] == page)
}

// Finds a ready mapping that can have its old pages back. It looks at the middle one, since the
// pages at the ends of a borrower's mapping are free even while the lender has the rest.
fn Machine.ready_with_free_pages(self, process: Process, page_count: Size) -> Seat? {
  @spaces.at(process.id).ready.find(page_count, marks => @memory.is_available(marks.middle_page))
}

fn Machine.edits_needed(
  self,
  process: Process,
  ready: Seat?,
  sent: Entries,
  pages: Span,
  remapped: Span,
) -> Size {
  seat = ready else return pages.size()
  @mappings[@spaces.at(process.id).ready.id(seat)].table.entries.edits_needed(
    remapped, sent, pages.start, @memory,
  )
}

inline fn Machine.reuse_or_add(
  edit self,
  process: Process,
  ready: Seat?,
  page_count: Size,
) -> MappingId {
  claim only_recycles(@mappings, old @mappings, result)
    and @mappings[result].is_ready_for(process.id, page_count)

  seat = ready else return @add_mapping(process, page_count)
  id = @spaces.at(process.id).ready.remove(seat)
  if not @mappings[id].is_ready_for(process.id, page_count) {
    panic("a ready mapping is as it's listed")
  }

  id
}

fn Machine.keep_or_remove(edit self, id: MappingId) {
  process = @mappings[id].owner
  if not @mappings[id].is_on_busy_route or not @spaces.has(process) { return @remove_mapping(id) }
  edit ready = @spaces.at(process).ready
  ready.add(id, @mappings[id].table.entries.landmarks)
  if ready.size > @routes.max_ready { @remove_mapping(ready.remove(ready.oldest())) }
}
