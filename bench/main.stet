// Times steady streams of frames of common sizes. Build it before you time it.
import pagelend { Machine, Method, Refusal, Routes }

table Format | size: Int {
  nv12_720p  | 1280 * 720 * 3 / 2
  rgb_1080p  | 1920 * 1080 * 3
  rgba_4k    | 3840 * 2160 * 4
  rgba_8k    | 7680 * 4320 * 4
}

const ring_size = 3

fn machine_for(format: Format, routes: Routes) -> Machine {
  Machine.new((ring_size + 2) * (format.size / pagelend.page_size + 2), routes: routes)
}

// Returns the mean time of a round, after a few to warm up.
fn time(round: fn(Int) fails Refusal) -> Text {
  for number in 0..2 * ring_size { round(number) }
  start = Clock.monotonic()
  var rounds = 0
  while Clock.monotonic() - start < 200ms {
    for number in 0..8 * ring_size { round(number) }
    rounds += 8 * ring_size
  }

  microseconds = (Clock.monotonic() - start).float_seconds() * 1e6 / F64(rounds)
  "{microseconds.to_fixed(2).pad_start(9)} us"
}

// The frames are packed behind a header, so each has a partial page at both ends. They're filled
// first, since a page that was never written takes no time to copy.
fn time_loans(format: Format, routes: Routes, only: Method?) -> Text {
  var machine = machine_for(format, routes)
  capture = machine.spawn()
  preview = machine.spawn()
  pool = machine.allocate(capture, 64 + ring_size * format.size)
  machine.write(capture, pool.address, List.filled(pool.size, u8(1)))
  time(number => {
    frame = pool.part(64 + number % ring_size * format.size, format.size)
    machine.release(preview, machine.lend(capture, preview, frame, only).buffer)
  })
}

fn time_gifts(format: Format) -> Text {
  var machine = machine_for(format, Routes {})
  pair = [machine.spawn(), machine.spawn()]
  var frame = machine.allocate(pair[0], format.size)
  machine.write(pair[0], frame.address, List.filled(frame.size, u8(1)))
  time(number => {
    frame = machine.give(pair[number % 2], pair[1 - number % 2], frame).buffer
  })
}

fn main() {
  for format in Format.all {
    Console.print("{format.name}, {format.size.with_commas()} bytes")
    Console.print("  lend and return        {time_loans(format, Routes {}, none)}")
    Console.print("  with no ready mapping  {time_loans(format, Routes { max_ready: 0 }, none)}")
    Console.print("  by copying             {time_loans(format, Routes {}, :copying)}")
    Console.print("  give                   {time_gifts(format)}")
  }
}
