// A process's address space.
import ./mapping { MappingId }
import ./page_table { PageTable, directory_entry_bytes }
import ./span { Span }

pub type Space {
  // The mapping that each directory entry belongs to.
  slots: Map<Int, MappingId> = Map(),
  next_slot: Size = 1,
}

pub fn Space.new() -> Space { Space {} }

// Makes a table at addresses that haven't been used before. A gap is left after it, so no read or
// write can run from one buffer into another.
pub fn Space.add_table(edit self, id: MappingId, page_count: Size) -> PageTable {
  table = PageTable.new(@next_slot * directory_entry_bytes, page_count)
  slots = table.slots()
  for slot in slots.start..slots.end { @slots[slot] = id }
  @next_slot = slots.end + 1
  table
}

pub fn Space.remove_slots(edit self, slots: Span) {
  for slot in slots.start..slots.end { @slots.swap_remove(slot) }
}

pub fn Space.mapping_at(self, address: Int) -> MappingId? {
  @slots.get(address.floor_div(directory_entry_bytes))
}

pub fn Space.mappings(self) -> Set<MappingId> { Set.of(@slots.values()) }
