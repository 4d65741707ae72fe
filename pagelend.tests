test "a long run with a turnover of processes leaves no tables behind" {
  var machine = Machine.new(64, routes: Routes { max_ready: 4 })
  capture = machine.spawn()
  for round in 0..200 {
    preview = machine.spawn()
    frame = machine.allocate(capture, (1 + round % 20) * page_size)
    for _ in 0..3 {
      machine.release(preview, machine.lend(capture, preview, frame).buffer)
    }

    _ = machine.lend(capture, preview, frame)
    machine.release(capture, frame)
    machine.exit(preview)
    expect machine.mappings.size <= 8 and machine.spaces.at(capture.id).mappings().size <= 4
  }

  machine.exit(capture)
  expect Set.of(machine.vacant_ids).size == machine.mappings.size and machine.free_pages() == 64
}

const frame_8k = 7680 * 4320 * 4

// At 60 newly allocated frames a second, the count gets this far in 105 days.
test "work is still counted past 2^56 bytes" {
  var machine = Machine.new(frame_8k / page_size)
  machine.work = Work { zeroed_bytes: 1 << 56 }
  _ = machine.allocate(machine.spawn(), frame_8k)
  expect machine.work.zeroed_bytes == (1 << 56) + frame_8k
}
