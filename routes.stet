part of pagelend

// Keeps mappings ready along busy routes, and finds one that suits a new buffer. A search looks at
// just one entry of each. That can only affect how many edits are saved, since all of the entries
// are checked later. A ready mapping is named by its position in its process's list.

// Finds a ready mapping that has shown these pages before, given which of them are whole.
fn Machine.ready_with_pages(
  self,
  process: Process,
  sent: Entries,
  pages: Span,
  whole: Span,
) -> Size? {
  if whole.size() == 0 { return none }
  page = sent.page(pages.start + whole.start)
  @find_ready(process, pages.size(), entries => entries.page(whole.start) == page)
}

// Finds a ready mapping that can have its old pages back. It looks at the middle one, since the
// pages at the ends of a borrower's mapping are free even while the lender has the rest.
fn Machine.ready_with_free_pages(self, process: Process, page_count: Size) -> Size? {
  @find_ready(process, page_count, entries => @memory.is_available(entries.page(page_count / 2)))
}

fn Machine.find_ready(
  self,
  process: Process,
  page_count: Size,
  suits: fn(Entries) -> Bool,
) -> Size? {
  @spaces[process.id].ready.find_last_where(id => {
    entries = @mapping(id).table.entries
    entries.size == page_count and suits(entries)
  })
}

fn Machine.edits_needed(
  self,
  process: Process,
  ready: Size?,
  sent: Entries,
  pages: Span,
  remapped: Span,
) -> Size {
  position = ready else return pages.size()
  @mapping(@spaces[process.id].ready[position]).table.entries
    .edits_needed(remapped, sent, pages.start, @memory)
}

fn Machine.reuse_or_add(edit self, process: Process, ready: Size?, page_count: Size) -> MappingId {
  position = ready else return @add_mapping(process, page_count)
  @spaces[process.id].take_ready(position)
}

// The sender's mapping is kept too, for when it gets the buffer back or allocates the next one.
fn Machine.note_route(edit self, source: MappingId, target: MappingId) {
  sender = @mapping(source).process
  receiver = @mapping(target).process
  if not @spaces[receiver].note_sender(sender, @routes) { return }
  for id in [source, target] { mapping_in(edit @mappings, id).is_on_busy_route = true }
}

fn Machine.keep_or_remove(edit self, id: MappingId) {
  process = @mapping(id).process
  if not @mapping(id).is_on_busy_route or not @spaces.has(process) { return @remove_mapping(id) }
  if @spaces[process].keep_ready(id, @routes) is some(oldest) { @remove_mapping(oldest) }
}
