// How many subscribers are using each of a feed's frames.
import ./bits { Bits }
import ./span { Span }

pub data Uses { waiting: Size = 0, held: Size = 0 }

pub fn Uses.total(self) -> Int { @waiting + @held }

pub type Frames {
  pub readonly uses: List<Uses>,
  busy: Bits,  // With these, a claim can pass a stalled subscriber's frames 64 at a time.
}

pub fn Frames.new(count: Size) -> Frames {
  Frames { uses: List.filled(count, Uses {}), busy: Bits.new(count) }
}

// Finds the first frame that nobody is using, going round the ring from a position.
pub fn Frames.next_idle(self, from: Size) -> Size? {
  for span in [Span { start: from, end: @uses.size }, Span { start: 0, end: from }] {
    found = @busy.first_absent(span)
    if found < span.end { return found }
  }

  none
}

pub fn Frames.start_wait(edit self, frame: Size) {
  if @uses[frame].total() == 0 { @busy.add(frame) }
  @uses[frame].waiting += 1
}

pub fn Frames.end_wait(edit self, frame: Size) {
  @uses[frame].waiting -= 1
  if @uses[frame].total() == 0 { @busy.remove(frame) }
}

// Turns a wait into a hold.
pub fn Frames.start_hold(edit self, frame: Size) {
  @uses[frame].waiting -= 1
  @uses[frame].held += 1
}

pub fn Frames.end_hold(edit self, frame: Size) {
  @uses[frame].held -= 1
  if @uses[frame].total() == 0 { @busy.remove(frame) }
}
