// How many subscribers are using each of a feed's frames.
import ./bits { Bits }
import ./span { Span }

pub data Uses { waiting: Size = 0, held: Size = 0 }

pub fn Uses.is_idle(self) -> Bool { @waiting == 0 and @held == 0 }

pub type Frames {
  pub readonly uses: List<Uses>,
  busy: Bits,  // With these, a claim can pass a stalled subscriber's frames 64 at a time.
}
  claim @uses.size <= @busy.limit()
  claim every frame, uses in @uses { @busy.holds(frame) == not uses.is_idle() }

// A frame counts once for each subscriber that's using it.
pub spec fn Frames.total_uses(self) -> Int { @uses.sum(uses => uses.waiting + uses.held) }

// Whether one frame's uses have changed by some amounts, and no other's.
pub spec fn Frames.adds(self, before: Frames, frame: Int, waiting: Int, held: Int) -> Bool {
  @uses.size == before.uses.size
    and 0 <= frame < @uses.size
    and @uses[frame].waiting == before.uses[frame].waiting + waiting
    and @uses[frame].held == before.uses[frame].held + held
    and every other, uses in @uses { other == frame or uses == before.uses[other] }
    and @total_uses() == before.total_uses() + waiting + held
}

// Whether a frame is the first that nobody is using, going round the ring from a position.
pub spec fn Frames.is_next_idle(self, found: Int, from: Int) -> Bool {
  0 <= found < @uses.size and @uses[found].is_idle() and every frame, uses in @uses {
    is_passed = if from <= found { from <= frame < found } else { from <= frame or frame < found }
    not (is_passed and uses.is_idle())
  }
}

pub fn Frames.new(count: Size) -> Frames {
  claim result.uses.size == count and result.total_uses() == 0
  claim every uses in result.uses { uses.is_idle() }

  Frames { uses: List.filled(count, Uses {}), busy: Bits.new(count) }
}

pub fn Frames.next_idle(self, from: Size) -> Size? {
  proved require from <= @uses.size
  claim if result is some(found) {
    @is_next_idle(found, from)
  } else {
    every uses in @uses { not uses.is_idle() }
  }

  for span in [Span { start: from, end: @uses.size }, Span { start: 0, end: from }] {
    found = @busy.first_absent(span)
    if found < span.end { return found }
  }

  none
}

pub fn Frames.start_wait(edit self, frame: Size) {
  claim @adds(old self, frame, waiting: 1, held: 0)

  if @uses[frame].is_idle() { @busy.add(frame) }
  @uses[frame].waiting += 1
}

pub fn Frames.end_wait(edit self, frame: Size) {
  claim @adds(old self, frame, waiting: -1, held: 0)

  @uses[frame].waiting -= 1
  if @uses[frame].is_idle() { @busy.remove(frame) }
}

// Turns a wait into a hold.
pub fn Frames.start_hold(edit self, frame: Size) {
  claim @adds(old self, frame, waiting: -1, held: 1)

  @uses[frame].waiting -= 1
  @uses[frame].held += 1
}

pub fn Frames.end_hold(edit self, frame: Size) {
  claim @adds(old self, frame, waiting: 0, held: -1)

  @uses[frame].held -= 1
  if @uses[frame].is_idle() { @busy.remove(frame) }
}
