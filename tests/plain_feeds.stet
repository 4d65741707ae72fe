part of plain

// The plain machine's feeds. It keeps no count of a frame's users or of the room, and works them
// out from the subscribers whenever they're needed.

data Publication { number: Int, table: Int, size: Int }

data Member {
  process: Int,
  order: Order,
  limit: Int,
  waiting: List<Publication> = [],
  loans: List<Int> = [],  // The tables that it took, until their loans end.
  missed: Int = 0,
  has_left: Bool = false,
}

data Feed {
  producer: Int,
  frames: List<Int>,  // Their tables.
  tried: Int = 0,     // How many frames its claims have looked at.
  claimed: Int? = none,
  published: List<Publication> = [],
  members: List<Member> = [],
  is_closed: Bool = false,
}

fn Feed.member(self, process: Int) -> edit Member? {
  @members.first_where(member => member.process == process and not member.has_left)
}

fn Plain.is_frame(self, id: Int) -> Bool {
  @feeds.any(feed => not feed.is_closed and feed.frames.has(id))
}

fn Plain.is_waiting(self, id: Int) -> Bool {
  @feeds.any(feed => feed.members.any(member => member.waiting.any(next => next.table == id)))
}

// Returns the frames. A feed is named by how many were opened before it.
pub fn Plain.open_feed(edit self, producer: Int, frames: Int, size: Int) -> List<Buffer>
    fails Refusal {
  if @exited.has(producer) { fail :exited }
  if frames < 2 { fail :too_few_frames }
  if size <= 0 { fail :bad_size }
  if frames * size.ceil_div(page) > @free_pages() { fail :out_of_memory }

  ring = List.filled_by(frames, _ => @add_zeros(producer, size, :read_only))
  @feeds.push(Feed { producer, frames: ring })
  ring.map(id => @tables[id].buffer())
}

pub fn Plain.claim_frame(edit self, producer: Int, feed: Int) -> Buffer fails Refusal {
  @check_producer(producer, feed)
  if @feeds[feed].claimed is some(id) { return @tables[id].buffer() }
  loop {
    id = @feeds[feed].frames[@feeds[feed].tried % @feeds[feed].frames.size]
    @feeds[feed].tried += 1
    if @is_waiting(id) or not @tables[id].loans.is_empty() { continue }
    @feeds[feed].claimed = id
    @set_access(id, :read_write)
    return @tables[id].buffer()
  }
}

pub fn Plain.publish(edit self, producer: Int, feed: Int, part: Int?) -> Int fails Refusal {
  @check_producer(producer, feed)
  table = @feeds[feed].claimed else fail :not_claimed
  size = part else @tables[table].bytes.end
  if size <= 0 { fail :bad_size }
  if size > @tables[table].bytes.end { fail :past_the_end }

  @set_access(table, :read_only)
  edit running = @feeds[feed]
  number = running.published.size
  running.claimed = none
  running.published.push(Publication { number, table, size })
  for edit member in running.members {
    if member.has_left { continue }
    if member.order == :newest { member.missed += member.waiting.take().size }
    if member.waiting.size + member.loans.size < member.limit {
      member.waiting.push(Publication { number, table, size })
    } else {
      member.missed += 1
    }
  }

  number
}

pub fn Plain.close_feed(edit self, producer: Int, feed: Int) fails Refusal {
  @check_producer(producer, feed)
  @shut(feed)
}

pub fn Plain.subscribe(
  edit self,
  process: Int,
  feed: Int,
  order: Order,
  limit: Int,
  from_latest: Bool,
) fails Refusal {
  if @exited.has(process) { fail :exited }
  if @feeds[feed].is_closed { fail :closed }
  if @feeds[feed].member(process) is not none { fail :already_subscribed }
  if limit < 1 { fail :bad_limit }
  if limit > @room(feed) { fail :no_room }

  edit running = @feeds[feed]
  var member = Member { process, order, limit }
  if from_latest and running.published.last() is some(latest) and running.claimed != latest.table {
    member.waiting.push(latest)
  }

  running.members.push(member)
}

pub fn Plain.take_frame(edit self, process: Int, feed: Int) -> Delivery fails Refusal {
  if @counts(process, feed).waiting == 0 {
    return if @feeds[feed].is_closed { :ended } else { :nothing_yet }
  }

  oldest = (@feeds[feed].member(process) else fail :not_subscribed).waiting[0]
  request = Request {
    is_gift: false,
    from: @feeds[feed].producer,
    to: process,
    buffer: @tables[oldest.table].buffer().part(0, oldest.size),
    only: none,
  }

  loan = @send_from(oldest.table, Range { end: oldest.size }, request)
  id = @open_table_at(process, loan.buffer.address)
  edit member = @feeds[feed].member(process) else fail :not_subscribed
  _ = member.waiting.remove(0)
  member.loans.push(id)
  :frame(oldest.number, loan)
}

pub fn Plain.unsubscribe(edit self, process: Int, feed: Int) fails Refusal {
  if @exited.has(process) { fail :exited }
  if not @leave(process, feed) { fail :not_subscribed }
}

pub fn Plain.room(self, feed: Int) -> Int fails Refusal {
  if @feeds[feed].is_closed { fail :closed }
  used = @feeds[feed].members.sum(each => if each.has_left { each.loans.size } else { each.limit })
  @feeds[feed].frames.size - 1 - used
}

pub fn Plain.counts(self, process: Int, feed: Int) -> Counts fails Refusal {
  if @exited.has(process) { fail :exited }
  member = @feeds[feed].member(process) else fail :not_subscribed
  Counts { waiting: member.waiting.size, held: member.loans.size, missed: member.missed }
}

fn Plain.check_producer(self, process: Int, feed: Int) fails Refusal {
  if @exited.has(process) { fail :exited }
  if @feeds[feed].is_closed { fail :closed }
  if @feeds[feed].producer != process { fail :not_the_producer }
}

// Returns whether the process was subscribed.
fn Plain.leave(edit self, process: Int, feed: Int) -> Bool {
  edit member = @feeds[feed].member(process) else return false
  member.has_left = true
  for dropped in member.waiting.take() { _ = @retire_if_idle(dropped.table) }
  true
}

fn Plain.leave_feeds(edit self, process: Int) {
  for feed in 0..@feeds.size {
    _ = @leave(process, feed)
    if @feeds[feed].producer == process and not @feeds[feed].is_closed { @shut(feed) }
  }
}

fn Plain.shut(edit self, feed: Int) {
  (@feeds[feed].is_closed, @feeds[feed].claimed) = (true, none)
  for id in copy @feeds[feed].frames { @close(id) }
}
