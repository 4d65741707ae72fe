const size = 100

// Patches a buffer that lacks one page.
fn Patches.lose(edit self, page: Size, excess: Int, memory: Memory) {
  @note_patch(size, [Span { start: page, end: page + 1 }], excess, memory)
}

// Whether patching is paused, on a machine of 1,000 pages, if a page is away for so many patches.
fn pauses_after(lap: Size, excess_each: Int) -> Bool {
  var patches = Patches(), memory = Memory.new(1000)
  memory.take_page(1)
  for number in 0..=lap {
    if patches.is_paused(size) { panic("nothing is paused for a page that hasn't come back") }
    if number == lap { memory.free_page(1) }
    patches.lose(1 + number, number * excess_each, memory)
  }

  patches.is_paused(size)
}

test pauses_after {
  5, 0  => true
  6, 0  => false
  6, 1  => true
  10, 1 => true
  11, 1 => false
}

test "buffers are patched again once a pause has failed" {
  var patches = Patches()
  for page in 1..=2 { patches.lose(page, 0, Memory.new(1000)) }
  for _ in 0..4 {
    expect patches.is_paused(size)
    patches.note_new_mapping(size)
  }

  expect not patches.is_paused(size)
}

test "what's remembered of patches is bounded" {
  var patches = Patches()
  memory = Memory.new(1_000_000)
  for number in 0..6 * most_remembered {
    // Every other size is patched twice, and so is paused.
    patches.note_patch(2 + number * 2 / 3, [Span { start: 1, end: 2 }], 0, memory)
    expect max(patches.series.size, patches.paused.size) <= most_remembered
  }
}

test "among many other patches, a gap has to come up more often before patching is paused" {
  var patches = Patches()
  memory = Memory.new(1_000_000)
  for round in 0..beyond_chance {
    expect not patches.is_paused(size)
    patches.lose(1, 0, memory)
    for other in 1..=20 {
      patches.note_patch(size + 20 * round + other, [Span { start: 1, end: 2 }], 0, memory)
    }
  }

  expect patches.is_paused(size)
}
