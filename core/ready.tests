import ./costs { Work }
import ./entries { Entries }
import ./span { Span }

type Step = add(u8, u8) | reuse_with_view(u8) | reuse_with_free_pages(u8) | remove_oldest | flip(u8)

const pages = 5
const paused_size = 2

// The first is the one that a mapping awaits.
fn named_by(id: MappingId) -> [Page; 2] { [1 + id % pages, 1 + id / 3 % pages] }

fn is_for_remaps(id: MappingId) -> Bool { id % 7 == 6 }

fn first_taken(id: MappingId, memory: Memory) -> Page? {
  named_by(id).first_where(page => not memory.is_available(page))
}

// Three of these sizes share a bucket.
fn view_of(number: Size) -> View {
  View {
    page_count: [u32(1), 65_537, 131_073, 2][number % 4],
    whole_start: u32(number % 3 % 2),
    page: u32(1 + number % 7),
  }
}

test "ready mappings are found and dropped as they would be in one list" (steps: List<Step>) {
  var ready = Ready.new(), plain = List<(MappingId, View)>()
  var memory = Memory.new(pages), sleepers = Sleepers.new(), next_id = 0
  var owners = List.filled(pages, Entries.new(1)), work = Work {}

  // The same patch twice pauses one size, whose mappings then await all of their pages.
  for _ in 0..2 {
    ready.note_patch(paused_size, [Span { start: 1, end: 2 }], 0, memory)
  }

  for edit owner in owners { owner.take_all(edit memory, edit work) }
  for step in steps {
    var seat: Seat? = none, position: Int? = none
    match step {
      :add(first, count) => {
        for number in 0..=Int(count) % 40 {
          awaited: Page? = if is_for_remaps(next_id) { none } else { named_by(next_id)[0] }
          ready.add(next_id, view_of(first + number), awaited, sender: none, is_orphan: false)
          plain.push((next_id, view_of(first + number)))
          next_id += 1
        }
      }
      :reuse_with_view(number) => {
        seat = ready.with_view(view_of(number))
        position = plain.find_last_where(((_, view)) => view == view_of(number))
      }
      :reuse_with_free_pages(number) => {
        size = view_of(number).page_count
        seat = ready.with_free_pages(size, memory, id => first_taken(id, memory))
        ready.set_aside(size, seat, memory, id => first_taken(id, memory), edit sleepers)
        position = plain.find_last_where(
          ((id, view)) => view.page_count == size
            and not is_for_remaps(id)
            and memory.is_available(named_by(id)[0])
            and (size != paused_size or first_taken(id, memory) is none)
        )
      }
      :remove_oldest => {
        if not plain.is_empty() { (seat, position) = (ready.oldest(), 0) }
      }
      :flip(number) => {
        owner = owners[number % pages]
        if memory.is_available(owner.page(0)) {
          memory.take_page(owner.page(0))
        } else {
          memory.free_page(owner.page(0))
          sleepers.wake_all(owner, Span { start: 0, end: 1 }, (_, woken) => ready.wake(woken))
        }
      }
    }

    expect seat.map(found => ready.remove(found, edit sleepers))
      == position.map(found => plain.remove(found).0)
    expect ready.size == plain.size
  }

  for _ in plain { _ = ready.remove(ready.oldest(), edit sleepers) }
  expect sleepers.is_empty() and ready.unchained.is_empty()
}
