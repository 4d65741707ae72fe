// Whatever some subscribers do, capture and a prompt subscriber carry on.
import pagelend { Buffer, Feed, Machine, Order, Process }
import ./helpers { pattern, with_margins, zeros }

const pages = 10_000
const frame_size = 25_000

type Who = Int where 0 <= it < 3
type Limit = Int where 1 <= it <= 3
type Length = Int where 1 <= it <= frame_size
type SpareFrames = Int where 1 <= it <= 6

// A u8 picks one of the loans that are out, and a Bool is whether to start from the latest frame.
type Step =
  | publish(Length)
  | subscribe(Who, Order, Limit, Bool)
  | take_frame(Who)
  | lend_on(u8, Who)
  | release(u8)
  | unsubscribe(Who)
  | exit(Who)

data Subscribed { first: Int, limit: Int, taken: List<Int> = [] }
data Viewer { process: Process, subscribed: Subscribed? = none }
data Loan { borrower: Process, buffer: Buffer, number: Int }

data Show {
  machine: Machine,
  capture: Process,
  prompt: Process,
  feed: Feed,
  viewers: List<Viewer>,
  published: List<List<u8>> = [],
  loans: List<Loan> = [],
}

fn Show.new(spare_frames: Int, order: Order) -> Show {
  var machine = Machine.new(pages)
  (capture, prompt) = (machine.spawn(), machine.spawn())
  feed = machine.open_feed(capture, 2 + spare_frames, frame_size)
  machine.subscribe(prompt, feed, order, 1)
  viewers = List.filled_by(3, _ => Viewer { process: machine.spawn() })
  Show { machine, capture, prompt, feed, viewers }
}

fn Show.publish(edit self, length: Length) {
  number = @published.size
  pixels = pattern(frame_size, number)
  frame = @machine.claim_frame(@capture, @feed)
  @machine.write(@capture, frame.address, pixels)
  expect @machine.publish(@capture, @feed, length) == number
  @published.push(pixels[..length])

  :frame(seen, loan) = @machine.take_frame(@prompt, @feed) else panic("no frame is missed")
  expect seen == number and @machine.read(@prompt, loan.buffer) == pixels[..length]
  @machine.release(@prompt, loan.buffer)
}

fn Show.subscribe(edit self, who: Who, order: Order, limit: Limit, from_latest: Bool) {
  edit viewer = @viewers[who]
  if viewer.subscribed is not none or limit > @machine.room(@feed) { return }
  @machine.subscribe(viewer.process, @feed, order, limit, from_latest)
  waiting = if from_latest and not @published.is_empty() { 1 } else { 0 }
  expect @machine.counts(viewer.process, @feed).waiting == waiting
  viewer.subscribed = Subscribed { first: @published.size - waiting, limit }
}

fn Show.take_frame(edit self, who: Who) {
  borrower = @viewers[who].process
  edit subscribed = @viewers[who].subscribed else return
  waiting = @machine.counts(borrower, @feed).waiting
  delivery = @machine.take_frame(borrower, @feed)
  expect (delivery == :nothing_yet) == (waiting == 0)
  :frame(number, loan) = delivery else return
  expect number >= subscribed.first and subscribed.taken.all(earlier => earlier < number)
  subscribed.taken.push(number)
  @loans.push(Loan { borrower, buffer: loan.buffer, number })
}

fn Show.step(edit self, step: Step) {
  match step {
    :publish(length) => @publish(length)
    :subscribe(who, order, limit, from_latest) => @subscribe(who, order, limit, from_latest)
    :take_frame(who) => @take_frame(who)
    :lend_on(_, _) | :release(_) if @loans.is_empty() => {}
    :lend_on(pick, who) => {
      loan = @loans[pick % @loans.size]
      borrower = @viewers[who].process
      buffer = @machine.lend(loan.borrower, borrower, loan.buffer).buffer
      @loans.push(Loan { ..loan, borrower, buffer })
    }
    :release(pick) => {
      loan = @loans.swap_remove(pick % @loans.size)
      @machine.release(loan.borrower, loan.buffer)
    }
    :unsubscribe(who) => {
      edit viewer = @viewers[who]
      if viewer.subscribed.take() is not none { @machine.unsubscribe(viewer.process, @feed) }
    }
    :exit(who) => {
      exited = replace(edit @viewers[who], Viewer { process: @machine.spawn() }).process
      @machine.exit(exited)
      @loans.retain(loan => loan.borrower != exited)
    }
  }
}

fn Show.check(self) {
  for loan in @loans {
    sent = @published[loan.number]
    seen = @machine.read(loan.borrower, with_margins(loan.buffer))
    expect loan.buffer.size == sent.size and seen == sent + zeros(seen.size - sent.size)
  }

  for viewer in @viewers {
    subscribed = viewer.subscribed else continue
    counts = @machine.counts(viewer.process, @feed)
    expect counts.waiting + counts.held <= subscribed.limit
    expect subscribed.taken.size + counts.waiting + counts.missed
      == @published.size - subscribed.first
  }
}

test "no subscriber can hold up capture or another subscriber" (
  spare_frames: SpareFrames,
  order: Order,
  steps: List<Step>,
  ending: List<Step>,
) {
  set_time_limit(120s)
  var show = Show.new(spare_frames, order)
  for step in steps {
    // A frame comes between any two steps, so that the ring is always as full as it can be.
    show.step(step)
    show.publish(frame_size)
    show.check()
  }

  for step in ending {
    show.step(step)
    show.check()
  }

  for viewer in show.viewers { show.machine.exit(viewer.process) }
  expect show.machine.room(show.feed) == spare_frames
  show.machine.exit(show.capture)
  expect show.machine.free_pages() == pages
}
