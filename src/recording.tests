import system { FakeDisk }

with Fs, Disk, FileInfo, FileControl = FakeDisk.new()

fn open_text(text: [u8]) -> Recording {
  Fs.files["run.txt"] = copy text
  Recording.open("run.txt")
}

// Reads the whole text, and returns none if it's well formed.
fn fault_in(text: [u8]) -> Malformed? {
  _ = open_text(text).list() catch Malformed(fault) { return fault }
  none
}

const sample: List<Text> = [
  "# four strings",
  "detector 2 1",
  "clock 3:0 281474976710655 1000000",
  "clock 0:0 0 -1000000",
  "clock 2:0 20 2",
  "clock 1:0 10 1",
  "",
  "batch 70 1:0 15 281474976710655 0 0",
  "batch 70 0:0 0",
  "batch 9007199254740991 3:0 silent 5",
  "end",
  "# done",
]

// The sample, with one line replaced.
fn sample_with(line_number: Int, line: Str) -> Text {
  var lines = copy sample
  lines[line_number - 1] = line
  lines.join("\n")
}

test "a recording gives its clocks in sensor order, and its batches with their lines" {
  text = sample.join(each("\n", "\r\n", " \n ")).replace(" ", each(" ", "\t  ")) + each("", "\n")
  recording = open_text(text)
  expect recording.detector == Detector { width: 2, levels: 1 }
  expect recording.clocks.map(clock => (clock.zero, clock.drift_ppb))
    == [(0, -1_000_000), (10, 1), (20, 2), ((1 << 48) - 1, 1_000_000)]

  readings = [(1 << 48) - 1, 0, 0, 5]
  pulses = List.filled_by(4, id => RawPulse { ticks: readings[id], id })
  found = recording.list()
  expect found.map(recorded => recorded.line_number) == [8, 9, 10]
  expect found.map(recorded => recorded.batch) == [
    RawBatch { arrival: 70, sensor: 1, pulses: pulses[..3], reached: 15 },
    RawBatch { arrival: 70, sensor: 0, pulses: [], reached: 0 },
    RawBatch { arrival: (1 << 53) - 1, sensor: 3, pulses: pulses[3..], reached: none },
  ]
}

test "the first bad line is named" {
  (line_number, line) = each(
    (1, "end"),
    (2, "detector 2"),
    (2, "detector 2 1 1"),
    (2, "detector 0 1"),
    (2, "detector 2 1001"),
    (3, "detector 2 1"),
    (3, "clock 4:0 0 0"),
    (3, "clock 2:1 0 0"),
    (3, "clock 3:0 281474976710656 0"),
    (3, "clock 3:0 -0 0"),
    (3, "clock 3:0 0 1000001"),
    (3, "clock 3:0 0 -1000001"),
    (3, "clock 3:0 0"),
    (3, "clock 3:0 0 0 # late"),
    (4, "clock 3:0 0 0"),
    (7, "clock 1:0 10 1"),
    (9, "clock 1:0 10 1"),
    (9, "batch 69 0:0 0"),
    (9, "batch 9007199254740992 0:0 0"),
    (9, "batch +70 0:0 0"),
    (9, "batch 70 0:0"),
    (9, "batch 70 4:0 0"),
    (9, "batch 70 0:0 281474976710656"),
    (9, "batch 70 0:0 0 1 99999999999999999999"),
    (9, "batch 70 0:0 0 -1"),
    (9, "batch 70 0:0 0 silent"),
    (11, "end now"),
    (12, "end"),
    (12, "batch 9007199254740991 0:0 9"),
  )
  expect fault_in(sample_with(line_number, line) + each("", "\nworse"))?.line_number == line_number
}

test "a missing line is named" {
  (text, message) = each(
    (sample[..1].join("\n"), "ends too soon: expected `detector WIDTH LEVELS`"),
    (sample[..4].join("\n"), "ends too soon: missing the clock for 1:0"),
    (sample_with(5, ""), "line 8: missing the clock for 2:0"),
    (sample_with(2, "detector 1000 1000"), "line 8: missing the clock for 0:1"),
    (sample_with(11, ""), "ends too soon: missing `end`"),
  )
  expect "{try fault_in(text)}" == message
}

test "a recording that's cut off anywhere is malformed" {
  text = sample[..11].join("\n")
  for size in 0..text.size { expect fault_in(text.bytes[..size]) is not none }
}

test "any byte may be in a comment, and one that isn't text spoils any other line" {
  expect fault_in(concat(["#", [0xff, 0], "\n", sample.join("\n")])) is none
  expect fault_in(concat([sample[..9].join("\n"), [0xff], "\nend"]))?.line_number == 9
}

test "a damaged byte causes no panic, and no earlier line is blamed" (position: u16, byte: u8) {
  var text = sample.join("\n").into_bytes()
  at = Int(position) % text.size
  text[at] = byte
  if fault_in(text)?.line_number is some(number) {
    expect number > text[..at].count(other => other == '\n')
  }
}

type Listed { batches: List<RawBatch> }

Listed is Iterator {
  fn next(edit self) -> RawBatch? {
    if @batches.is_empty() { none } else { @batches.remove(0) }
  }
}

test "any clocks and batches that are saved are read back" (
  clocks: [Calibration; 12],
  drawn: List<RawBatch>,
) {
  var batches = drawn.sorted_by(batch => batch.arrival), id = 0
  for edit batch in batches {
    batch.sensor %= 12
    for edit pulse in batch.pulses {
      pulse.id = id
      id += 1
    }
  }

  detector = Detector { width: 2, levels: 3 }
  save("run.txt", detector, clocks, Listed { batches })
  recording = Recording.open("run.txt")
  expect recording.detector == detector and recording.clocks == clocks
  expect recording.map(recorded => recorded.batch) == batches
}
