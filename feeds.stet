part of pagelend

// A feed runs a ring of frames for its producer. Each frame is an ordinary buffer of the
// producer's, which is read-only unless it's claimed.

// Names a feed of the machine that opened it. It's never used again for another.
pub type Feed { id: FeedId }

Feed is Equal

// Opens a feed of two or more frames of zeros, each on its own pages.
pub fn Machine.open_feed(edit self, producer: Process, frames: Int, frame_size: Int) -> Feed
    fails Refusal {
  if not @spaces.has(producer.id) { fail :exited }
  if frames < 2 { fail :too_few_frames }
  if frame_size <= 0 { fail :bad_size }
  if frames > @memory.free_pages / pages_for(frame_size) { fail :out_of_memory }

  var ids = List<MappingId>()
  for _ in 0..frames {
    id = @add_zeros(producer, frame_size)
    _ = @open(producer, id, :read_only)
    ids.push(id)
  }

  feed = @rings.open(producer.id, ids)
  for frame, id in ids { @mappings[id].role = :frame(Place { feed, frame }) }
  Feed { id: feed }
}

// Returns where the producer has the frames, in their order round the ring.
pub fn Machine.frames(self, producer: Process, feed: Feed) -> List<Buffer> fails Refusal {
  @check_producer(producer, feed)
  @rings.at(feed.id).mappings.map(id => buffer_of(@mappings[id]))
}

// Lets the producer write to the next frame round the ring, which has the bytes that it had before.
// Until that's published, this returns the same one.
pub fn Machine.claim_frame(edit self, producer: Process, feed: Feed) -> Buffer fails Refusal {
  @check_producer(producer, feed)
  frame = @rings.claim_frame(feed.id)
  edit held = @mappings[@rings.at(feed.id).mappings[frame]]
  if held.table.access == :read_only { held.table.set_access(:read_write, edit @work) }
  buffer_of(held)
}

// Publishes the claimed frame, or just its first `size` bytes, and returns the publication's
// number.
pub fn Machine.publish(edit self, producer: Process, feed: Feed, size: Int? = none) -> Count
    fails Refusal {
  @check_producer(producer, feed)
  frame = @rings.at(feed.id).claimed else fail :not_claimed
  edit held = @mappings[@rings.at(feed.id).mappings[frame]]
  published = size else held.bytes.size()
  if published <= 0 { fail :bad_size }
  if published > held.bytes.size() { fail :past_the_end }

  held.table.set_access(:read_only, edit @work)
  @rings.publish(feed.id)
}

// Ends a feed. The producer can no longer reach its frames.
pub fn Machine.close_feed(edit self, producer: Process, feed: Feed) fails Refusal {
  @check_producer(producer, feed)
  @end_feed(producer, feed.id)
}

fn Machine.check_producer(self, process: Process, feed: Feed) fails Refusal {
  if not @spaces.has(process.id) { fail :exited }
  ring = @rings.get(feed.id) else fail :closed
  if ring.producer != process.id { fail :not_the_producer }
}

fn Machine.end_feed(edit self, producer: Process, feed: FeedId) {
  ids = copy @rings.at(feed).mappings
  @rings.close(feed)
  for id in ids { @mappings[id].role = :ordinary }
  for id in ids { @close(producer, id) }
}

fn Machine.leave_feeds(edit self, process: Process) {
  for feed in @rings.feeds_of(process.id) { @end_feed(process, feed) }
}
