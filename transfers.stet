part of pagelend

pub data Transfer {
  buffer: Buffer,  // Where the receiver has the bytes.
  method: Method,
  work: Work,
}

// How a transfer will be made. Once there's a plan, nothing can be refused.
data Plan {
  method: Method,
  pages: Span,   // The sender's entries that the bytes touch.
  bytes: Span,   // These are counted from the first of those pages.
  ready: Seat?,  // Which of the receiver's ready mappings to use.
}

// Lets another process read some bytes, which may be any part of a buffer that the lender owns or
// has borrowed. Writes to them are refused until every borrower has released them or exited.
pub fn Machine.lend(
  edit self,
  from: Process,
  to: Process,
  buffer: Buffer,
  only: Method? = none,
) -> Transfer fails Refusal {
  (source, bytes) = @locate_source(from, to, buffer)
  plan = @plan(source, bytes, to, only)

  before = @work
  target = @deliver(source, to, plan)
  loan = Loan { borrower: target, bytes }
  position = mapping_in(edit @mappings, source).start_loan(loan, edit @work)
  edit received = mapping_in(edit @mappings, target)
  received.lender = source
  received.loan_position = position
  received.foreign = remapped_pages(plan.method, plan.bytes)
  shown = @open(target, :read_only)
  Transfer { buffer: shown, method: plan.method, work: @work.since(before) }
}

// Makes another process the owner of some bytes, which mustn't be borrowed or on loan. If they're a
// whole buffer, the giver no longer has it. If they're part of one, the giver loses just the pages
// that are wholly inside that part, and still has to release the buffer.
pub fn Machine.give(
  edit self,
  from: Process,
  to: Process,
  buffer: Buffer,
  only: Method? = none,
) -> Transfer fails Refusal {
  (source, bytes) = @locate_source(from, to, buffer)
  if @mapping(source).lender is not none { fail :borrowed }
  if @mapping(source).has_lent(bytes) { fail :lent }
  plan = @plan(source, bytes, to, only)

  before = @work
  target = @deliver(source, to, plan)
  edit sent = mapping_in(edit @mappings, source)
  if bytes == sent.bytes {
    sent.foreign = remapped_pages(plan.method, bytes)
    @close(source)
  } else {
    sent.cut_out(bytes, plan.method == :copying, edit @memory, edit @work)
  }

  given = @open(target, :read_write)
  Transfer { buffer: given, method: plan.method, work: @work.since(before) }
}

inline fn Machine.locate_source(
  self,
  from: Process,
  to: Process,
  buffer: Buffer,
) -> (MappingId, Span) fails Refusal {
  if not @spaces.has(to.id) { fail :exited }
  (source, bytes) = @locate(from, buffer)
  if not @mapping(source).bytes.covers(bytes) { fail :past_the_end }
  (source, bytes)
}

inline fn Machine.plan(self, source: MappingId, sent: Span, to: Process, only: Method?) -> Plan
    fails Refusal {
  touched = sent.touched(page_size)
  entries = @mapping(source).table.entries
  bytes = sent.minus(touched.start * page_size)
  method = choice.foregone(bytes, @memory.free_pages, only, @costs)
    else @weigh(entries, touched, bytes, to, only)
  ready = match method {
    :copying => @ready_with_free_pages(to, touched.size())
    :remapping => @ready_with_pages(to, entries, touched, bytes.whole_pages())
  }

  Plan { method, pages: touched, bytes, ready }
}

// Prices both methods, with the ready mapping that each would use.
fn Machine.weigh(
  self,
  entries: Entries,
  touched: Span,
  bytes: Span,
  to: Process,
  only: Method?,
) -> Method fails Refusal {
  hint.no_inline()
  whole = bytes.whole_pages()
  if only == :remapping and whole.size() == 0 { fail :no_whole_page }

  for_copy = @ready_with_free_pages(to, touched.size())
  for_remap = @ready_with_pages(to, entries, touched, whole)
  facts = Choice {
    bytes,
    free_pages: @memory.free_pages,
    only,
    edits_to_copy: @edits_needed(to, for_copy, entries, touched, span.nothing),
    edits_to_remap: @edits_needed(to, for_remap, entries, touched, whole),
  }

  facts.cheapest(@costs) else fail :out_of_memory
}

// Puts the bytes in a mapping of the receiver's, and leaves it closed.
inline fn Machine.deliver(edit self, source: MappingId, to: Process, plan: Plan) -> MappingId {
  target = @reuse_or_add(to, plan.ready, plan.pages.size())
  @note_route(source, target)
  remapped = remapped_pages(plan.method, plan.bytes)
  @mappings.edit_two(source, target, (edit sent, edit received) => {
    entries = present(sent).table.entries
    present(edit received)
      .receive(entries, plan.pages.start, plan.bytes, remapped, edit @memory, edit @work)
  })

  if plan.method == :remapping { @work.remaps += 1 }
  target
}
