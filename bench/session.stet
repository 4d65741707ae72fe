// Plays a streamer's session at 60 ticks a second. Build it before you time it.
//
//   session TICKS BYTES READER
//
// BYTES is `all`, or how much of each frame, block and packet is written and read. READER is the
// call that reads them, `read` or `scan`. What's printed depends only on the package's answers, so
// two builds can be compared by it.
import pagelend { Buffer, Machine, Process, Refusal, page_size }
import random

const screen_size = 12_441_600
const camera_size = 3_110_400
const sound_size = 6400
const ring_size = 8
const longest_delay = 6

type Reader = read | scan

data Options { ticks: Int, touched: Int, reader: Reader }

fn checksum(bytes: [u8]) -> Int {
  var sum: u8 = 0
  for byte in bytes { sum = sum +% byte }
  sum
}

// Reads a buffer and lets go of it. Returns a sum of its address and its bytes.
fn consume(edit machine: Machine, process: Process, buffer: Buffer, options: Options) -> Int {
  wanted = buffer.part(0, min(buffer.size, options.touched))
  var sum = buffer.address / page_size
  match options.reader {
    :read => sum += checksum(machine.read(process, wanted))
    :scan => machine.scan(process, wanted, piece => { sum += checksum(piece) })
  }

  machine.release(process, buffer)
  sum
}

fn play(options: Options) fails Refusal {
  var machine = Machine.new(pages: (256 << 20) / page_size)
  capture = machine.spawn()
  recorder = machine.spawn()
  writer = machine.spawn()
  var preview = machine.spawn()

  screens = List.filled_by(ring_size, _ => machine.allocate(capture, screen_size))
  cameras = machine.allocate(capture, 64 + ring_size * camera_size)
  sounds = machine.allocate(capture, ring_size * sound_size)
  noise = List.filled_by(min(screen_size, options.touched) + 256, i => u8(1 + i % 251))

  var rng = random.new(1), sum = 0
  var due = List.filled(ring_size, List<Buffer>())  // The recorder's loans, by when it reads them.
  for tick in 0..options.ticks {
    if tick > 0 and tick % 600 == 0 {
      machine.exit(preview)
      preview = machine.spawn()
    }

    slot = tick % ring_size
    screen = screens[slot]
    camera = cameras.part(64 + slot * camera_size, camera_size)
    sound = sounds.part(slot * sound_size, sound_size)
    contents = noise[tick % 256..]
    for buffer in [screen, camera, sound] {
      machine.write(capture, buffer.address, contents[..min(buffer.size, options.touched)])
    }

    for frame in [screen, camera] {
      shown = machine.lend(capture, preview, frame).buffer
      sum += consume(edit machine, preview, shown, options)
    }

    for buffer in [screen, camera, sound] {
      loan = machine.lend(capture, recorder, buffer).buffer
      due[(tick + rng.below(longest_delay + 1)) % ring_size].push(loan)
    }

    for loan in due[slot] { sum += consume(edit machine, recorder, loan, options) }
    due[slot].clear()

    size = if tick % 120 == 0 { 1_000_000 } else { 20_000 + rng.below(180_001) }
    packet = machine.allocate(recorder, size)
    machine.write(recorder, packet.address, contents[..min(size, options.touched)])
    given = machine.give(recorder, writer, packet).buffer
    sum += consume(edit machine, writer, given, options)
  }

  Console.print("sum {sum}, {machine.free_pages()} pages free\n{machine.work}")
}

fn parse_options() -> Options? {
  [ticks, bytes, reader] = Env.args() else return none
  Options {
    ticks: try ticks.to_int(),
    touched: if bytes == "all" { screen_size } else { try bytes.to_int() },
    reader: try Reader.from_name("{reader}"),
  }
}

fn main() -> u8 {
  options = parse_options() else {
    Log.line("usage: session TICKS all|BYTES read|scan")
    return 2
  }

  play(options)
  0
}
