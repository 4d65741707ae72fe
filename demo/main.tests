import system { FakeLog, FakeStdout }

test "the stream settles down, and the recorder's exit frees the last frame" {
  var stdout = FakeStdout.new()
  code = with Console = edit stdout, Log = FakeLog.new() { main() }
  expect code == 0
  expect stdout.out.utf8_lossy().lines()[2..] == [
    "frame 2: preview sees 2, 6144 bytes copied, 3038 page edits, 24 directory edits",
    "frame 3: preview sees 3, 6144 bytes copied, 0 page edits, 24 directory edits",
    "frame 4: preview sees 4, 6144 bytes copied, 0 page edits, 24 directory edits",
    "frame 5: preview sees 5, 6144 bytes copied, 0 page edits, 24 directory edits",
    "capture can't draw on the last frame: some of those bytes are on loan",
    "the recorder has exited, so now it can",
  ]
}
