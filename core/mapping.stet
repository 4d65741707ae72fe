// One buffer, as one process has it.
import ./costs { Work }
import ./page_table { PageTable }
import ./span { Span }

// A position in the machine's list of mappings.
pub type MappingId = Size

pub data Mapping {
  process: Int,
  table: PageTable,
  bytes: Span,                          // Where the buffer is, counted from the table's base.
  lender: MappingId? = none,            // The mapping that this one was borrowed from.
  loans: Map<MappingId, Span> = Map(),  // The bytes that each borrower's mapping has from this one.
}

pub fn Mapping.address(self) -> Size { @table.base + @bytes.start }

pub fn Mapping.is_open(self) -> Bool { @table.access() != :closed }

pub fn Mapping.has_lent(self, bytes: Span) -> Bool { @loans.any((_, lent) => lent.overlaps(bytes)) }

pub fn Mapping.start_loan(edit self, borrower: MappingId, bytes: Span, edit work: Work) {
  @loans[borrower] = bytes
  @table.protect(bytes, edit work)
}

pub fn Mapping.end_loan(edit self, borrower: MappingId, edit work: Work) {
  bytes = @loans.swap_remove(borrower) else panic("a lender has a loan for each borrower")
  @table.unprotect(bytes, edit work)
}
