import ./page_table { directory_entry_bytes }

// An address has to be a Size.
const all_slots = (1 << 56) / directory_entry_bytes

test "a process that has been through all of its addresses can have another buffer" {
  var space = Space { serial: 1, next_slot: all_slots + 1 }
  table = space.add_table(7, 32_400)
  expect space.mapping_at(table.slots.start) == 7
}

// A long run of buffers that come and go leaves only so many slots ahead.
type Step = add(u16) | remove(u8) | run_until_left(u8)

test "however long a process runs, each buffer has addresses of its own" (steps: List<Step>) {
  var space = Space.new(1), held = List<(MappingId, Span)>()
  for id, step in steps {
    match step {
      :add(size) => {
        table = space.add_table(id, 1 + size % 4096)
        slots = table.slots
        expect 0 < table.base and table.end() <= 1 << 56
        expect held.all(((_, other)) => other.end < slots.start or slots.end < other.start)
        held.push((id, slots))
      }
      :remove(number) => {
        if held.is_empty() { continue }
        (holder, slots) = held.remove(number % held.size)
        space.remove_slots(holder, slots)
      }
      :run_until_left(left) => {
        space.next_slot = max(space.next_slot, all_slots - left % 16)
      }
    }

    expect space.slots.size == held.sum(((_, slots)) => slots.size())
    for (holder, slots) in held {
      for slot in slots.start..slots.end { expect space.mapping_at(slot) == holder }
    }
  }
}

test "a route is busy if its sender is in the history, and older senders are forgotten" (
  senders: List<u8>,
  length: u8,
) {
  routes = Routes { history: length % 5 }
  serials = senders.map(sender => 1 + Int(sender) % 12)
  var space = Space.new(1)
  for at, serial in serials {
    expect space.note_sender(serial, routes) == serials[..at].last_items(routes.history).has(serial)
    expect space.earlier_streaks.size <= 2 * routes.history
  }
}
