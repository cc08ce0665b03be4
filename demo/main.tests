import system { FakeLog, FakeStdout }

test "the demo shows a spill, a redraw, and columns with places, limits and a trace" {
  var stdout = FakeStdout.new()
  code = with Console = edit stdout, Log = FakeLog.new() { main() }
  expect code == 0

  lines = stdout.out.utf8_lossy().lines().map(line => "{line.trim()}")
  expect lines.has("999500 is 1.0 million, as is 999500 to 1049999")
  expect lines.has("3540 s is 59 minutes ago: redraw in 30 s")
  expect lines.has("[400000, 2100000, 2110000] is 0.38 MiB, 2.00 MiB, 2.01 MiB")
  expect lines.has("[400000, 2100000, 2100200] is 390.6 KiB, 2050.8 KiB, 2051.0 KiB")
  expect lines.has("5 digits: 6.96 MiB, 117.68 MiB, 117.70 MiB")
  expect lines.has("3 digits: 7 MiB, 118 MiB, 118 MiB")
  expect lines.has("2 digits: nothing fits in fewer than 3")
  expect lines.has("[0, 4000, 32100000] is 0.0 MiB, <0.1 MiB, 30.6 MiB")
}

test "a small file beside a larger one doesn't look empty, but an empty one does" {
  expect cells(file_sizes().column([40, 400_000])) == "<0.1 KiB, 390.6 KiB"
  expect cells(file_sizes().column([0, 400_000])) == "0.0 KiB, 390.6 KiB"
}

// Sizes are spread over every order of magnitude, so that each rung gets used.
type Shift = Int where 0 <= it <= 40

test "only an empty file reads as zero, in any column" (files: List<(u8, Shift)>, limit: u8) {
  sizes = file_sizes()
  bytes = files.map(((leading, shift)) => Int(leading) << shift)
  narrow = sizes.column_within(bytes, limit % 16) catch NothingFits { least_limit } {
    sizes.column_within(bytes, least_limit)
  }

  for labels in [bytes.map(size => sizes.label(size)), sizes.column(bytes).labels, narrow.labels] {
    for at, label in labels {
      expect (label.text.cut(' ').0.to_float() == 0.0) == (bytes[at] == 0)
    }
  }
}
