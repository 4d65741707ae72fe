import ./page_table { directory_entry_bytes }

// An address has to be a Size.
const all_slots = (1 << 56) / directory_entry_bytes

test "a process that has been through all of its addresses can have another buffer" {
  var space = Space { serial: 1, next_slot: all_slots + 1 }
  table = space.add_table(7, 32_400)
  expect space.mapping_at(table.slots.start) == 7
}
