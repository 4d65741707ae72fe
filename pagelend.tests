test "a long run with a turnover of processes leaves no tables behind" {
  var machine = Machine.new(64, routes: Routes { max_ready: 4 })
  capture = machine.spawn()
  for round in 0..200 {
    preview = machine.spawn()
    frame = machine.allocate(capture, (1 + round % 20) * page_size)
    for _ in 0..3 {
      machine.release(preview, machine.lend(capture, preview, frame).buffer)
    }

    _ = machine.lend(capture, preview, frame)
    machine.release(capture, frame)
    machine.exit(preview)
    expect machine.mappings.size <= 8 and machine.spaces.at(capture.id).mappings().size <= 4
  }

  machine.exit(capture)
  expect Set.of(machine.vacant_ids).size == machine.mappings.size and machine.free_pages() == 64
}

const frame_8k = 7680 * 4320 * 4

// At 60 newly allocated frames a second, the count gets this far in 105 days.
test "work is still counted past 2^56 bytes" {
  var machine = Machine.new(frame_8k / page_size)
  machine.work = Work { zeroed_bytes: 1 << 56 }
  _ = machine.allocate(machine.spawn(), frame_8k)
  expect machine.work.zeroed_bytes == (1 << 56) + frame_8k
}

// Makes each call that does any work, and returns what it all came to.
fn work_of_each_call(edit machine: Machine, method: Method) -> Work {
  before = machine.work
  capture = machine.spawn()
  recorder = machine.spawn()
  pool = machine.allocate(capture, 50_000)
  machine.release(recorder, machine.lend(capture, recorder, pool.part(1, 20_000), method).buffer)
  gift = machine.give(capture, recorder, pool.part(1, 20_000), method).buffer
  _ = machine.give(recorder, capture, gift, method)
  machine.exit(capture)
  machine.work.since(before)
}

test "every kind of work is counted alike, through 36 years of 8K video" (days: u16) {
  done = (1 + Int(days) % (36 * 365)) * 86_400 * 60 * frame_8k
  var new = Machine.new(32), aged = Machine.new(32)
  aged.work = Work {
    copied_bytes: done,
    zeroed_bytes: done,
    page_edits: done,
    directory_edits: done,
    remaps: done,
  }

  method = each(Method.all)
  expect work_of_each_call(edit aged, method) == work_of_each_call(edit new, method)
  expect Costs {}.price(aged.work) > Costs {}.price(new.work)
}

test "what's kept ready is bounded, though the buffers never repeat" {
  (routes, limit) = each((Routes {}, 16_384), (Routes { max_ready: 5000 }, 5000))
  var machine = Machine.new(200_000, routes: routes)
  recorder = machine.spawn()
  senders = List.filled_by(each(1, 7), _ => machine.spawn())
  pools = senders.map(sender => machine.allocate(sender, 20_010 * page_size))
  for number in 0..20_000 {
    packet = pools[number % pools.size].part(number * page_size, 10 * page_size)
    machine.release(recorder, machine.lend(senders[number % pools.size], recorder, packet).buffer)
  }

  expect machine.spaces.at(recorder.id).mappings().size == limit
  expect machine.mappings.size == pools.size + limit + 1
}

test "a turnover of feeds leaves nothing behind" {
  var machine = Machine.new(64, routes: Routes { max_ready: 4 })
  (capture, preview) = (machine.spawn(), machine.spawn())
  for round in 0..200 {
    recorder = machine.spawn()
    feed = machine.open_feed(capture, 4, (1 + round % 8) * page_size)
    machine.subscribe(recorder, feed, :in_order, 2)
    machine.subscribe(preview, feed, :newest, 1)
    for _ in 0..3 {
      _ = machine.claim_frame(capture, feed)
      _ = machine.publish(capture, feed)
    }

    _ = machine.take_frame(recorder, feed)
    for turn in 0..3 {
      match (round + turn) % 3 {
        0 => machine.close_feed(capture, feed)
        1 => machine.exit(recorder)
        else => machine.unsubscribe(preview, feed)
      }
    }

    expect machine.rings.all.is_empty() and machine.rings.by_process.is_empty()
    expect machine.free_pages() == 64 and machine.mappings.size <= 10
  }
}
