// Checks that a ring settles down in a recorder that keeps all of the ready mappings that it may.
import pagelend { Buffer, Machine, Process, page_size }

const packet_size = 10 * page_size

// A ring of frames, with some packets that never repeat after each.
data Stream { frames: Size, frame_size: Size = 6_220_800, packets: Size, laps: Size }

data Sender { process: Process, ring: List<Buffer>, pool: Buffer, packets: Size, round: Size = 0 }

fn Sender.new(edit machine: Machine, stream: Stream) -> Sender {
  process = machine.spawn()
  ring = List.filled_by(stream.frames, _ => machine.allocate(process, stream.frame_size))
  pool = machine.allocate(process, (stream.laps * stream.frames * stream.packets + 10) * page_size)
  Sender { process, ring, pool, packets: stream.packets }
}

// Plays a round, and returns how many page entries its frame edited.
fn Sender.play(edit self, edit machine: Machine, recorder: Process) -> Int {
  frame = machine.lend(@process, recorder, @ring[@round % @ring.size])
  machine.release(recorder, frame.buffer)
  for number in @round * @packets..(@round + 1) * @packets {
    packet = machine.lend(@process, recorder, @pool.part(number * page_size, packet_size))
    machine.release(recorder, packet.buffer)
  }

  @round += 1
  frame.work.page_edits
}

fn restart_capture(stream: Stream) {
  var machine = Machine.new(6_000_000)
  recorder = machine.spawn()
  last_edits = List.filled_by(5, _ => {
    var capture = Sender.new(edit machine, stream), last_edit = 0
    for round in 0..stream.laps * stream.frames {
      if capture.play(edit machine, recorder) > 0 { last_edit = round }
    }

    machine.exit(capture.process)
    last_edit
  })

  Console.print("{stream}: its runs' last edits were in rounds {last_edits}")
  if last_edits[0] >= 3 * stream.frames { panic("a ring settles down in three laps") }
  if last_edits.any(round => round > last_edits[0]) { panic("each run settles as the first does") }
}

fn main() {
  restart_capture(Stream { frames: 3600, packets: 1, laps: 60 })
  restart_capture(Stream { frames: 120, packets: 50, laps: 60 })
}
