type Step = add(u8, Bool) | find_and_remove(u8, Bool) | remove_oldest

// These sizes share two classes.
fn landmarks(size: u8, is_marked: Bool) -> Landmarks {
  Landmarks { page_count: [u32(1), 65, 129, 2][size % 4], middle_page: u32(is_marked) }
}

test "ready mappings are found and dropped as they would be in one list" (steps: List<Step>) {
  var ready = Ready.new(), plain = List<(MappingId, Landmarks)>()
  for id, step in steps {
    match step {
      :add(size, is_marked) => {
        ready.add(id, landmarks(size, is_marked))
        plain.push((id, landmarks(size, is_marked)))
      }
      :find_and_remove(size, is_marked) => {
        wanted = landmarks(size, is_marked)
        seat = ready.find(wanted.page_count, other => other.middle_page == wanted.middle_page)
        position = plain.find_last_where(((_, other)) => other == wanted)
        expect seat.map(found => ready.remove(found))
          == position.map(found => plain.remove(found).0)
      }
      :remove_oldest => {
        if not plain.is_empty() { expect ready.remove(ready.oldest()) == plain.remove(0).0 }
      }
    }

    expect ready.size == plain.size
  }
}
