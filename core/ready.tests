import ./costs { Work }
import ./entries { Entries }
import ./span { Span }

type Step =
  | add(u8, u8)
  | reuse_with_page(u8, Bool)
  | reuse_with_free_pages(u8)
  | remove_oldest
  | flip(u8)

const pages = 5

// Three of these sizes share a bucket.
fn landmarks(number: Size) -> Landmarks {
  Landmarks {
    page_count: [u32(1), 65_537, 131_073, 2][number % 4],
    first_pages: [u32(1 + number % 3), u32(1 + number % 7)],
    middle_page: u32(1 + number % pages),
  }
}

test "ready mappings are found and dropped as they would be in one list" (steps: List<Step>) {
  var ready = Ready.new(), plain = List<(MappingId, Landmarks)>()
  var memory = Memory.new(pages), sleepers = Sleepers.new(), next_id = 0
  var owners = List.filled(pages, Entries.new(1)), work = Work {}
  for edit owner in owners { owner.take_all(edit memory, edit work) }
  for step in steps {
    var seat: Seat? = none, position: Int? = none
    match step {
      :add(first, count) => {
        for number in 0..=Int(count) % 40 {
          ready.add(next_id, landmarks(first + number), none)
          plain.push((next_id, landmarks(first + number)))
          next_id += 1
        }
      }
      :reuse_with_page(number, is_second) => {
        (size, entry) = (landmarks(number).page_count, Int(is_second))
        page = landmarks(number).first_pages[entry]
        seat = ready.with_page(size, entry, page)
        position = plain.find_last_where(
          ((_, marks)) => marks.page_count == size and marks.first_pages[entry] == page
        )
      }
      :reuse_with_free_pages(number) => {
        size = landmarks(number).page_count
        seat = ready.with_free_pages(size, memory)
        ready.set_aside(size, seat, memory, edit sleepers)
        position = plain.find_last_where(
          ((_, marks)) => marks.page_count == size and memory.is_available(marks.middle_page)
        )
      }
      :remove_oldest => {
        if not plain.is_empty() { (seat, position) = (ready.oldest(), 0) }
      }
      :flip(number) => {
        owner = owners[number % pages]
        if memory.is_available(owner.page(0)) {
          memory.take_page(owner.page(0))
        } else {
          memory.free_page(owner.page(0))
          sleepers.wake_all(owner, Span { start: 0, end: 1 }, (_, woken) => ready.wake(woken))
        }
      }
    }

    expect seat.map(found => ready.remove(found, edit sleepers))
      == position.map(found => plain.remove(found).0)
    expect ready.size == plain.size
  }

  for _ in plain { _ = ready.remove(ready.oldest(), edit sleepers) }
  expect sleepers.is_empty() and ready.unchained.is_empty()
}
