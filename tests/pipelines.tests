type Buffers = Int where 1 <= it <= 3
type Hold = Int where 0 <= it <= 12

test "any pipeline settles down, whoever holds which parts of its buffers" (
  seed: u64,
  buffers: Buffers,
  longest_hold: Hold,
) {
  var machine = Machine.new(1_000_000), rng = random.new(seed)

  // Two streams that allocate the same number of pages in one process may swap mappings at first.
  laps = if buffers == 1 { 3 } else { 4 }
  for _ in 0..20 {
    pipeline = Pipeline.draw(edit rng, buffers, longest_hold)
    expect pipeline.last_unsettled(edit machine, 8 * pipeline.lap()) < laps * pipeline.lap()
    expect machine.free_pages() == 1_000_000
  }
}

test "so does one on a machine with twice the memory that its buffers need" (
  seed: u64,
  longest_hold: Hold,
) {
  var rng = random.new(seed)
  for _ in 0..10 {
    pipeline = Pipeline.draw(edit rng, 1, longest_hold)
    var machine = Machine.new(2 * pipeline.pages())
    expect pipeline.last_unsettled(edit machine, 20 * pipeline.lap()) < 3 * pipeline.lap()
  }
}
