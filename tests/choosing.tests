import pagelend { Costs, Machine, Method, Transfer, Work }
import ./helpers { filled, pattern }

fn lend_once(offset: Size, size: Size, costs: Costs = Costs {}, only: Method? = none) -> Transfer {
  var machine = Machine.new(64, costs)
  capture = machine.spawn()
  frame = machine.allocate(capture, offset + size).part(offset, size)
  machine.lend(capture, machine.spawn(), frame, only)
}

test "remapping copies just the partial pages" {
  expect lend_once(0, 40_960).work == Work { page_edits: 10, directory_edits: 2, remaps: 1 }
  expect lend_once(96, 40_964).work == Work {
    copied_bytes: 4000 + 100,
    zeroed_bytes: 96 + 3996,
    page_edits: 11,
    directory_edits: 2,
    remaps: 1,
  }
}

test "with the default costs, remapping pays from five whole pages" {
  expect lend_once(0, 5 * 4096).method == :remapping
  expect lend_once(1, 5 * 4096).method == :copying
  expect lend_once(0, 4 * 4096).work
    == Work { copied_bytes: 4 * 4096, page_edits: 4, directory_edits: 2 }
}

test "the table decides, and a tie is remapped" {
  expect lend_once(0, 4096, Costs { copied_byte: 1, remap: 4095 }).method == :remapping
  expect lend_once(0, 4096, Costs { copied_byte: 1, remap: 4096 }).method == :remapping
  expect lend_once(0, 4096, Costs { copied_byte: 1, remap: 4097 }).method == :copying
}

test "a buffer with no whole page is copied, whatever the table says" {
  expect lend_once(1, 8190, Costs { remap: 0 }).method == :copying
  expect lend_once(1, 8190, only: :remapping) fails :no_whole_page
}

test "a caller can insist on the dearer method" {
  expect lend_once(0, 4096, only: :remapping).method == :remapping
  expect lend_once(0, 40_960, only: :copying).method == :copying
}

test "a frame is remapped if there's no room for the cheaper copy" {
  var machine = Machine.new(3)
  capture = machine.spawn()
  preview = machine.spawn()
  frame = filled(edit machine, capture, 5000)
  expect machine.lend(capture, preview, frame, only: :copying) fails :out_of_memory

  loan = machine.lend(capture, preview, frame)
  expect loan.method == :remapping and machine.read(preview, loan.buffer) == pattern(5000, 0)

  // Now there isn't even room for the partial page.
  expect machine.lend(capture, preview, frame) fails :out_of_memory
}
