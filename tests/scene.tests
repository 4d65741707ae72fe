// The fixture for tests of a feed's subscribers.
import pagelend { Buffer, Counts, Feed, Machine, Order, Process }

pub data Scene {
  machine: Machine,
  capture: Process,
  recorder: Process,
  preview: Process,
  feed: Feed,
  frame_size: Int,
}

// Capture has opened a feed, and nobody has subscribed. By default, the frames have two pages each.
pub fn Scene.new(frames: Int, frame_size: Int = 5000, pages: Size = 100) -> Scene {
  var machine = Machine.new(pages)
  (capture, recorder, preview) = (machine.spawn(), machine.spawn(), machine.spawn())
  feed = machine.open_feed(capture, frames, frame_size)
  Scene { machine, capture, recorder, preview, feed, frame_size }
}

pub fn Scene.start_from_latest(edit self, subscriber: Process, order: Order, limit: Int) {
  @machine.subscribe(subscriber, @feed, order, limit, from_latest: true)
}

// Publishes a frame, which has to get this number, and has it in its first byte. Returns the
// frame's position in the ring.
pub fn Scene.publish(edit self, number: Int) -> Int? {
  frame = @machine.claim_frame(@capture, @feed)
  @machine.write(@capture, frame.address, [u8(number)])
  expect @machine.publish(@capture, @feed) == number
  @machine.frames(@capture, @feed).find(frame)
}

// Takes a frame, which has to be the one with this number.
pub fn Scene.borrow(edit self, subscriber: Process, expected: Int) -> Buffer {
  :frame(number, loan) = @machine.take_frame(subscriber, @feed) else panic("a frame is waiting")
  expect number == expected and loan.buffer.size == @frame_size
  expect @machine.read(subscriber, loan.buffer.part(0, 1)) == [u8(expected)]
  loan.buffer
}

pub fn Scene.borrow_and_return(edit self, subscriber: Process, expected: Int) {
  loan = @borrow(subscriber, expected)
  @machine.release(subscriber, loan)
}

pub fn Scene.counts(self, subscriber: Process) -> Counts { @machine.counts(subscriber, @feed) }

pub fn Scene.room(self) -> Int { @machine.room(@feed) }
