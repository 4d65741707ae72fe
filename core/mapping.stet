// One buffer, as one process has it.
import ./page_table { PageTable }
import ./span { Span }

// A position in the machine's list of mappings.
pub type MappingId = Size

pub data Mapping {
  process: Int,
  table: PageTable,
  bytes: Span,  // Where the buffer is, counted from the table's base.
}

pub fn Mapping.address(self) -> Size { @table.base + @bytes.start }
