// A capture program lends each 1080p frame to a preview and a recorder. The preview returns it at
// once, and the recorder runs one frame behind.
import pagelend { Buffer, Machine, Refusal }

const frame_size = 1920 * 1080 * 3
const ring_size = 2

fn main() {
  var machine = Machine.new(pages: 8192)
  capture = machine.spawn()
  preview = machine.spawn()
  recorder = machine.spawn()
  ring = List.filled_by(ring_size, _ => machine.allocate(capture, frame_size))

  var recording: Buffer? = none
  for number in 0..6 {
    before = machine.work
    frame = ring[number % ring_size]
    machine.write(capture, frame.address, List.filled(frame_size, u8(number)))

    shown = machine.lend(capture, preview, frame).buffer
    first_byte = machine.read(preview, shown.part(0, 1))[0]
    machine.release(preview, shown)

    previous = replace(edit recording, machine.lend(capture, recorder, frame).buffer)
    if previous is some(finished) { machine.release(recorder, finished) }

    work = machine.work.since(before)
    Console.print(
      "frame {number}: preview sees {first_byte}, {work.copied_bytes} bytes copied, "
        + "{work.page_edits} page edits, {work.directory_edits} directory edits"
    )
  }

  // The recorder still has the last frame.
  last = ring[ring_size - 1]
  machine.write(capture, last.address, [255]) catch Refusal(refusal) {
    Console.print("capture can't draw on the last frame: {refusal}")
  }

  machine.exit(recorder)
  machine.write(capture, last.address, [255])
  Console.print("the recorder has exited, so now it can")
}
