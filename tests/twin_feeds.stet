part of twins

// Random calls on feeds. Their frames and loans join the buffers that the other calls are made on.

data Opened { feed: Feed, producer: Int, frame_size: Int }

fn Twins.open_feed(edit self, sizes: [Int]) {
  producer = @pick(copy @alive)
  frames = @pick([1, 2, 3, 4, 6])
  frame_size = if @rng.below(20) == 0 { 0 } else { @pick(sizes) }
  buffers = agree(
    "open_feed",
    () => {
      feed = @fast.open_feed(@processes[producer], frames, frame_size)
      @feeds.push(Opened { feed, producer, frame_size })
      @fast.frames(@processes[producer], feed)
    },
    () => @plain.open_feed(producer, frames, frame_size),
  ) else return

  for buffer in buffers { @hold(Held { process: producer, buffer }) }
}

fn Twins.claim_and_draw(edit self, process: Int, feed: Int) {
  buffer = agree(
    "claim_frame",
    () => @fast.claim_frame(@processes[process], @feeds[feed].feed),
    () => @plain.claim_frame(process, feed),
  ) else return

  @read_with_margins(Held { process, buffer })
  @write(process, if @rng.below(2) == 0 { buffer } else { @pick_part(buffer) })
}

fn Twins.publish(edit self, process: Int, feed: Int) {
  whole = @feeds[feed].frame_size
  any_size = @rng.below(whole + 2)
  size = @pick<Int?>([none, none, none, none, whole / 2, any_size, any_size, 0, whole + 1])
  _ = agree(
    "publish",
    () => @fast.publish(@processes[process], @feeds[feed].feed, size),
    () => @plain.publish(process, feed, size),
  )
}

fn Twins.subscribe(edit self, process: Int, feed: Int) {
  (order, limit, from_latest) = (@pick(Order.all), @pick([0, 1, 1, 2, 3]), @pick([false, true]))
  end_alike(
    "subscribe",
    () => @fast.subscribe(@processes[process], @feeds[feed].feed, order, limit, from_latest),
    () => @plain.subscribe(process, feed, order, limit, from_latest),
  )
}

fn Twins.take_frame(edit self, process: Int, feed: Int) {
  delivery = agree(
    "take_frame",
    () => @fast.take_frame(@processes[process], @feeds[feed].feed),
    () => @plain.take_frame(process, feed),
  )

  some(:frame(_, loan)) = delivery else return
  held = Held { process, buffer: loan.buffer }
  @hold(held)
  @read_with_margins(held)
  if @rng.below(2) == 0 { @release(held) }
}

fn Twins.step_a_feed(edit self, sizes: [Int]) {
  // Most calls are on the latest feeds, and by a process that may make them.
  if @feeds.is_empty() or @rng.below(50) == 0 { return @open_feed(sizes) }
  choices = if @rng.below(10) == 0 { @feeds.size } else { min(2, @feeds.size) }
  feed = @feeds.size - 1 - @rng.below(choices)
  anyone = if @rng.below(30) == 0 { @rng.below(@processes.size) } else { @pick(copy @alive) }
  producer = if @rng.below(20) == 0 { anyone } else { @feeds[feed].producer }
  match @rng.below(100) {
    0..=29 => {
      @claim_and_draw(producer, feed)
      @publish(producer, feed)
    }
    30..=33 => @claim_and_draw(producer, feed)
    34..=37 => @publish(producer, feed)
    38..=52 => @subscribe(anyone, feed)
    53..=94 => @take_frame(anyone, feed)
    95..=98 => {
      end_alike(
        "unsubscribe",
        () => @fast.unsubscribe(@processes[anyone], @feeds[feed].feed),
        () => @plain.unsubscribe(anyone, feed),
      )
    }
    else => {
      end_alike(
        "close_feed",
        () => @fast.close_feed(@processes[producer], @feeds[feed].feed),
        () => @plain.close_feed(producer, feed),
      )
    }
  }
}

fn Twins.compare_counts(self, feed: Int) {
  _ = agree("room", () => Int(@fast.room(@feeds[feed].feed)), () => @plain.room(feed))
  for process in @alive {
    _ = agree(
      "counts",
      () => @fast.counts(@processes[process], @feeds[feed].feed),
      () => @plain.counts(process, feed),
    )
  }
}
