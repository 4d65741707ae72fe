// Checks that a ring settles down in a recorder that keeps all of the ready mappings that it may.
import pagelend { Buffer, Machine, Process, page_size }
import random

const packet_size = 10 * page_size

// A ring of frames, with some packets that never repeat after each.
data Stream { frames: Size, frame_size: Size = 6_220_800, packets: Size, laps: Size }

data Sender { process: Process, ring: List<Buffer>, pool: Buffer, packets: Size, round: Size = 0 }

fn Sender.new(edit machine: Machine, stream: Stream) -> Sender {
  process = machine.spawn()
  ring = List.filled_by(stream.frames, _ => machine.allocate(process, stream.frame_size))
  pool = machine.allocate(process, (stream.laps * stream.frames * stream.packets + 10) * page_size)
  Sender { process, ring, pool, packets: stream.packets }
}

// Plays a round, and returns how many page entries its frame edited.
fn Sender.play(edit self, edit machine: Machine, recorder: Process) -> Int {
  frame = machine.lend(@process, recorder, @ring[@round % @ring.size])
  machine.release(recorder, frame.buffer)
  for number in @round * @packets..(@round + 1) * @packets {
    packet = machine.lend(@process, recorder, @pool.part(number * page_size, packet_size))
    machine.release(recorder, packet.buffer)
  }

  @round += 1
  frame.work.page_edits
}

fn restart_capture(stream: Stream) {
  var machine = Machine.new(6_000_000)
  recorder = machine.spawn()
  last_edits = List.filled_by(5, _ => {
    var capture = Sender.new(edit machine, stream), last_edit = 0
    for round in 0..stream.laps * stream.frames {
      if capture.play(edit machine, recorder) > 0 { last_edit = round }
    }

    machine.exit(capture.process)
    last_edit
  })

  Console.print("{stream}: its runs' last edits were in rounds {last_edits}")
  if last_edits[0] >= 3 * stream.frames { panic("a ring settles down in three laps") }
  if last_edits.any(round => round > last_edits[0]) { panic("each run settles as the first does") }
}

// Draws a stream that needs at most so many mappings in a lap.
fn draw_stream(edit rng: random.Rng, mappings: Size) -> Stream {
  frames = 1 + rng.below(min(mappings, [200, 4000][rng.below(2)]))
  Stream { frames, frame_size: 100_000, packets: mappings / frames - 1, laps: 8 }
}

// What becomes of an earlier sender. One that trickles goes on sending packets.
type Fate = exits | exits_with_loans_out | idles | trickles

// Whoever came before, a ring settles down if the recorder needs at most 16,384 mappings in a lap.
fn follow_others(seed: u64) {
  var machine = Machine.new(6_000_000), rng = random.new(seed), tricklers = List<Sender>()
  recorder = machine.spawn()
  fates = List.filled_by(1 + rng.below(8), _ => Fate.all[rng.below(1 + Int(seed % 4))])
  for fate in fates {
    stream = draw_stream(edit rng, 1 + rng.below(16_384))
    var earlier = Sender.new(edit machine, stream)
    for _ in 0..(1 + rng.below(3)) * stream.frames { _ = earlier.play(edit machine, recorder) }
    match fate {
      :exits => machine.exit(earlier.process)
      :exits_with_loans_out => {
        loans = earlier.ring.map(frame => machine.lend(earlier.process, recorder, frame).buffer)
        machine.exit(earlier.process)
        for loan in loans { machine.release(recorder, loan) }
      }
      :idles => {}
      :trickles => {
        tricklers.push(Sender.new(edit machine, Stream { frames: 1, packets: 1, laps: 16_000 }))
      }
    }
  }

  trickled = if tricklers.is_empty() { 0 } else { rng.below(2000) }
  stream = draw_stream(edit rng, 16_384 - tricklers.size - trickled - rng.below(12_000))
  var capture = Sender.new(edit machine, stream)
  have_exited = fates.all(fate => fate is :exits | :exits_with_loans_out)
  warm_up = stream.frames * if have_exited { 2 } else { 3 }
  for round in 0..stream.laps * stream.frames {
    if capture.play(edit machine, recorder) > 0 and round >= warm_up {
      Console.print("seed {seed}: {stream} edited in round {round}, after {fates}")
      panic("a ring settles down whoever came before")
    }

    for number in round * trickled / stream.frames..(round + 1) * trickled / stream.frames {
      _ = tricklers[number % tricklers.size].play(edit machine, recorder)
    }
  }
}

fn main() {
  for seed in 0..200 { follow_others(u64(seed)) }
  restart_capture(Stream { frames: 3600, packets: 1, laps: 60 })
  restart_capture(Stream { frames: 120, packets: 50, laps: 60 })
}
