// A process's address space.
import ./mapping { MappingId }
import ./page_table { PageTable, directory_entry_bytes }
import ./ready { Ready }
import ./span { Span }

// Which mappings are kept ready. Either limit can be 0, to keep none.
pub data Routes {
  // A route is busy if its sender made one of this many latest transfers to its receiver.
  history: Size = 64,
  // A process keeps this many mappings ready. Beyond that, it drops the one that's been idle
  // longest.
  max_ready: Size = 64,
}

pub type Space {
  // The mapping that each directory entry belongs to.
  slots: Map<Int, MappingId> = Map(),
  next_slot: Size = 1,
  recent_senders: Deque<Int> = Deque(),  // The latest is first.
  pub ready: Ready = Ready(),
}

pub fn Space.new() -> Space { Space {} }

// Makes a table at addresses that haven't been used before. A gap is left after it, so no read or
// write can run from one buffer into another.
pub fn Space.add_table(edit self, id: MappingId, page_count: Size) -> PageTable {
  table = PageTable.new(@next_slot * directory_entry_bytes, page_count)
  slots = table.slots()
  for slot in slots.start..slots.end { @slots[slot] = id }
  @next_slot = slots.end + 1
  table
}

pub fn Space.remove_slots(edit self, slots: Span) {
  for slot in slots.start..slots.end { @slots.swap_remove(slot) }
}

pub fn Space.mapping_at(self, address: Int) -> MappingId? {
  @slots.get(address.floor_div(directory_entry_bytes))
}

pub fn Space.mappings(self) -> Set<MappingId> { Set.of(@slots.values()) }

// Notes a transfer to this process, and returns whether it came along a busy route.
pub fn Space.note_sender(edit self, sender: Int, routes: Routes) -> Bool {
  is_busy = @recent_senders.has(sender)
  @recent_senders.push_front(sender)
  if @recent_senders.size > routes.history { @recent_senders.pop_back() }
  is_busy
}
