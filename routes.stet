part of pagelend

// The policy for ready mappings. These keep their entries once their buffer is gone, so that the
// same pages can come by again with no edits.
//
// - A mapping is kept ready if it has been on a busy route. See `keep_or_remove`.
// - A remap gets the latest one that has shown the same view of its pages. See `mapping_for_remap`.
// - An allocation or a copy gets the latest one of its size that can have its old pages back. See
//   `mapping_with_new_pages`, and core/patches.stet for when it needs all of them.
// - A process that has too many drops one. See `drop_ready`, and core/shares.stet for which.
// - An exit drops them all. See `close_routes`.
//
// A search may look at just one entry of each mapping. That can only affect how many edits are
// saved, since all of the entries are checked later.

// Returns a closed mapping for an allocation or a copy, which has taken a free page for each entry.
inline fn Machine.mapping_with_new_pages(
  edit self,
  process: Process,
  page_count: Size,
) -> MappingId {
  claim only_recycles(@mappings, old @mappings, result)
    and @mappings[result].is_ready_for(process.id, page_count)
  claim @mappings[result].table.entries.took_pages(span.nothing, old @memory, @memory)
    and @memory.has_same_bytes(old @memory)
  claim every sent: Entries, pages: Span {
    if pages.size() == page_count {
      @work.adds_edits(old @work, (old self).edits(process, sent, pages, span.nothing))
    }
  }

  found = @ready_with_free_pages(process, page_count)
  @set_aside(process, page_count, found)
  id = @reuse_or_add(process, found, page_count)
  edit held = @mappings[id]
  held.is_only_for_remaps = false
  proof if found is none {
    new_edits_all(held.table.entries, span.nothing, held.table.entries, 0, @memory)
  }

  lost = held.table.entries.take_all(edit @memory, edit @work)
  @note_outcome(process, page_count, found, lost)
  id
}

// Returns a closed mapping for a remap, whose entries have yet to be checked.
inline fn Machine.mapping_for_remap(
  edit self,
  process: Process,
  source: MappingId,
  plan: Plan,
) -> MappingId {
  spec sent = (old @mappings)[source].table.entries
  proved require source < @mappings.size and sent.are_mapped(plan.pages.start, plan.pages.end)
  proved require plan.remapped.end <= plan.pages.size()
  claim only_recycles(@mappings, old @mappings, result)
    and @mappings[result].is_ready_for(process.id, plan.pages.size())
  claim @mappings[result].table.entries.edits(plan.remapped, sent, plan.pages.start, @memory)
    == (old self).edits(process, sent, plan.pages, plan.remapped)

  page_count = plan.pages.size()
  found = @ready_with_pages(process, @mappings[source].table.entries, plan.pages, plan.remapped)
  if plan.was_weighed {
    @set_aside(process, page_count, @ready_with_free_pages(process, page_count))
  }

  id = @reuse_or_add(process, found, page_count)
  proof if found is none {
    new_edits_all(@mappings[id].table.entries, plan.remapped, sent, plan.pages.start, @memory)
  }

  id
}

inline fn Machine.reuse_or_add(
  edit self,
  process: Process,
  ready: Seat?,
  page_count: Size,
) -> MappingId {
  claim only_recycles(@mappings, old @mappings, result)
    and @mappings[result].is_ready_for(process.id, page_count)

  claim if ready is some(seat) {
    (old @spaces).listed(process.id, seat) == result and identical(@mappings, old @mappings)
  } else {
    every entry in 0..page_count { @mappings[result].page(entry) == no_page }
  }

  seat = ready else return @add_mapping(process, page_count)
  id = @spaces.at(process.id).ready.reuse(seat, edit @sleepers)
  if not @mappings[id].is_ready_for(process.id, page_count) {
    panic("a ready mapping is as it's listed")
  }

  id
}

// Keeps a retired mapping ready, with the entries that it had before any gifts, or else removes it.
fn Machine.keep_or_remove(edit self, id: MappingId) {
  spec retired = (old @mappings)[id]
  proved require id < @mappings.size and not retired.is_in_use
  claim changes_just(@mappings, old @mappings, id)
  claim identical(@mappings[id], Mapping { ..retired, table: @mappings[id].table })
  claim only_lets_go(@mappings, @memory, old @mappings, old @memory)
  claim if retired.table.kept_pages() == retired.size() { @work == old @work }

  if not @is_worth_keeping(id) { return @remove_mapping(id) }
  edit held = @mappings[id]

  // This comes first, since a table that's restored has forgotten its gifts.
  awaited: Page? = if held.is_only_for_remaps { none } else { held.table.awaited_page() }
  held.table.restore(edit @work)

  Mapping { owner, sender, .. } = held
  view = held.view()
  is_orphan = sender is some(process) and not @spaces.has(process)
  edit ready = @spaces.at(owner).ready
  ready.add(id, view, awaited, sender, is_orphan)
  if ready.size > @routes.max_ready { @drop_ready(owner) }
}

fn Machine.is_worth_keeping(self, id: MappingId) -> Bool {
  held = @mappings[id]
  held.is_on_busy_route
    and @routes.max_ready > 0
    and @spaces.has(held.owner)
    and not @spaces.at(held.owner).is_exiting
}

fn Machine.drop_ready(edit self, owner: SpaceId) {
  // Buffers that never repeat would push out every other sender's. But a caller that chose the
  // limit may have meant all of it for one sender.
  if @routes.max_ready == space.default_max_ready and not @spaces.at(owner).ready.has_shares() {
    @start_shares(owner)
  }

  @remove_mapping(@spaces.at(owner).ready.drop_one(edit @sleepers))
}

fn Machine.start_shares(edit self, owner: SpaceId) {
  var exited = @spaces.at(owner).ready.senders()
  exited.retain(sender => not @spaces.has(sender))
  @spaces.at(owner).ready.start_shares(exited)
  @crowded.add(owner)
}

// Drops the ready mappings of a process that has exited, and ends its share of the others'.
//
// That only reaches the mappings that are counted by now. A receiver may still be using one, or may
// not have filled up yet, so `keep_or_remove` and `start_shares` ask whether a sender has exited as
// they count its mappings. Marking those here would take a search of every mapping at each exit.
fn Machine.close_routes(edit self, process: SpaceId, take ready: Ready) {
  @crowded.swap_remove(process)
  for receiver in @crowded { @spaces.at(receiver).ready.end_share(process) }
  while ready.size > 0 {
    @remove_mapping(ready.remove(ready.oldest(), edit @sleepers))
  }
}

// Finds a ready mapping that has shown these pages before, given which of them are whole.
inline fn Machine.ready_with_pages(
  self,
  process: Process,
  sent: Entries,
  pages: Span,
  whole: Span,
) -> Seat? {
  require whole.size() > 0

  @spaces.at(process.id).ready.with_view(View(sent, pages, whole))
}

// Finds a ready mapping that can have its old pages back.
fn Machine.ready_with_free_pages(self, process: Process, page_count: Size) -> Seat? {
  @spaces.at(process.id).ready.with_free_pages(
    page_count,
    @memory,
    id => @mappings[id].table.entries.first_taken_page(@memory),
  )
}

// Saves the next search for free pages from passing the same mappings as the last. A search can't
// do that itself, since its call may yet be refused.
inline fn Machine.set_aside(edit self, process: Process, page_count: Size, found: Seat?) {
  @spaces.at(process.id).ready.set_aside(
    page_count,
    found,
    @memory,
    id => @mappings[id].table.entries.first_taken_page(@memory),
    edit @sleepers,
  )
}

// Notes what a search for free pages found, and which of its pages that mapping had lost.
inline fn Machine.note_outcome(
  edit self,
  process: Process,
  page_count: Size,
  found: Seat?,
  take lost: List<Span>,
) {
  if found is none {
    @spaces.at(process.id).ready.note_miss(page_count)
  } else if not lost.is_empty() {
    excess = @work.page_edits - @allowed_edits
    @spaces.at(process.id).ready.note_patch(page_count, lost, excess, @memory)
  }
}

// Whatever frees the pages of some entries has to call this, while those entries still name them.
fn Machine.wake_sleepers(edit self, id: MappingId, freed: Span) {
  @sleepers.wake_all(@mappings[id].table.entries, freed, (sleeper, seat) => {
    @spaces.at(@mappings[sleeper].owner).ready.wake(seat)
  })
}

// Finds the ready mapping that a transfer would use, if it remapped these pages.
inline fn Machine.ready_for(
  self,
  process: Process,
  sent: Entries,
  pages: Span,
  remapped: Span,
) -> Seat? {
  if remapped.size() == 0 { return @ready_with_free_pages(process, pages.size()) }
  @ready_with_pages(process, sent, pages, remapped)
}

// How many entries a transfer would edit. With no ready mapping, that's all of them.
spec fn Machine.edits(self, process: Process, sent: Entries, pages: Span, remapped: Span) -> Int {
  claim 0 <= result <= pages.size()

  if @ready_for(process, sent, pages, remapped) is some(seat)
      and @spaces.listed(process.id, seat) is some(id)
      and @mappings.get(id) is some(held)
      and held.size() == pages.size()
      and remapped.end <= pages.size() {
    held.table.entries.edits(remapped, sent, pages.start, @memory)
  } else {
    pages.size()
  }
}

fn Machine.edits_needed(
  self,
  process: Process,
  sent: Entries,
  pages: Span,
  remapped: Span,
) -> Size {
  claim result == @edits(process, sent, pages, remapped)

  seat = @ready_for(process, sent, pages, remapped) else return pages.size()
  held = @mappings[@spaces.at(process.id).ready.id(seat)]
  if not held.is_ready_for(process.id, pages.size()) { panic("a ready mapping is as it's listed") }
  held.table.entries.edits_needed(remapped, sent, pages.start, @memory)
}
