// These tests run the real main, with the real C code.
import system { FakeDisk, FakeEnv, FakeLog, FakeStdout }
import ./legacy { Legacy, OldBuilder }
import ./panics { panic_message }
import ./trial { model_trial }

with Env = FakeEnv.new(), Log = FakeLog.new(), Stdout, Console = FakeStdout.new()
with Fs, Disk, FileInfo, FileControl = FakeDisk.new()

fn run_with(arguments: Str) -> u8 {
  Env.arguments = arguments.words().map(word => "{word}")
  Stdout.out.clear()
  main()
}

fn replay_text(text: Str, arguments: Str = "") -> u8 {
  Fs.files["run.txt"] = copy text.bytes
  run_with("--replay run.txt {arguments}")
}

// A recording's lines before its batches, for one string whose clocks start together and don't
// drift. So with three levels, the first batch is on line 5.
fn one_string(levels: Size = 3, zero: Int = 0) -> Text {
  "detector 1 {levels}\n" + List.filled_by(levels, level => "clock 0:{level} {zero} 0\n").join("")
}

fn replay_batches(batches: Str, arguments: Str = "", levels: Size = 3, zero: Int = 0) -> u8 {
  replay_text("{one_string(levels, zero)}{batches}\nend", arguments)
}

// What README.md's first example prints about its run, and about its batches of 6.
const example_heading = """
  Simulated 7,971 pulses on 320 sensors.
  Late strings: 4 8 9
  Silent sensors: 3:1 11:3 11:14 13:19
  """

const example_findings = """
    replacement: 6 events
    old module:  6 events, 399 late pulses dropped
    3 same, 1 lost, 1 split, 1 changed, 0 extra
    changed: 22,552,753 to 22,553,555 ns, 15 pulses
      old event 22,552,878 to 22,553,555 ns
      missing 4:13+0 4:14+8
    lost: 24,825,666 to 24,825,966 ns, 3 pulses
      missing 9:9+0 5:7+64 5:8+141
    split: 38,934,612 to 38,936,182 ns, 28 pulses
      old event 38,934,612 to 38,935,784 ns
      old event 38,935,804 to 38,936,182 ns
      missing 9:14+1060 9:14+1185
  """

test "the README's example" {
  expect run_with("--seed 38 --duration 50ms --batch 1 --batch 6") == 0
  expect Stdout.out == """
    {example_heading}

    Batches of 1
      replacement: 6 events
      old module:  6 events, 0 late pulses dropped
      6 same, 0 lost, 0 split, 0 changed, 0 extra

    Batches of 6
    {example_findings}

    """
}

test "a trial is the same whichever others come before it" {
  expect run_with("--duration 30ms --batch 1-16") == 0
  alone: Text = Stdout.out.utf8_lossy().split_text("\n\n").list()[1]
  expect run_with("--duration 30ms --batch 2-9 --batch 1-16") == 0
  expect Stdout.out.ends_with(alone)
}

test "a run with no time, or no light, has no events" {
  expect run_with(each("--duration 0s", "--duration 5ms --noise-hz 0 --flash-hz 0")) == 0
  expect Stdout.out.starts_with("Simulated 0 pulses")
  expect Stdout.out.ends_with("0 same, 0 lost, 0 split, 0 changed, 0 extra\n")
}

test "every string may be late, and every sensor fall silent" {
  expect run_with("--late-strings 16 --silent-sensors 320 --hold 1s --batch 8") == 0
  expect Stdout.out.ends_with(" same, 0 lost, 0 split, 0 changed, 0 extra\n")
}

test "an option that's out of range is refused by name" {
  (option, value) = each(
    ("--batch", "0"),
    ("--batch", "5-2"),
    ("--duration", "721h"),
    ("--width", "0"),
    ("--min-sensors", "0"),
    ("--late-strings", "17"),
    ("--silent-sensors", "321"),
  )
  expect run_with("{option} {value}") == 2
  expect Stdout.out.is_empty() and Log.lines.any(line => line.contains(option))
}

// Each number is drawn from both sides of its default, but a run has only a few hundred pulses.
test "the command prints what the model gives for the same options, and so does its replay" (
  case: u64,
) {
  var draw = random.new(case)
  detector = Detector { width: draw.between(1, 5), levels: draw.between(1, 24) }
  sensors = detector.sensor_count()
  duration_us = draw.between(1, if sensors < 30 { 150_000 } else { 15_000 })
  noise_hz = draw.below(100_000_000 / duration_us / sensors + 1)
  flash_hz = draw.below(30_000_000 / duration_us)
  late_strings = draw.between(0, detector.string_count())
  silent_sensors = draw.between(0, sensors / 3)
  (delay_us, hold_us) = (draw.below(2 * duration_us), draw.below(duration_us))
  window_ns = draw.below(Int(10).pow(draw.between(2, 6)))
  min_sensors = draw.between(1, 6)
  sizes = BatchSizes { low: draw.between(1, 3), high: draw.between(3, 20) }
  seed = draw.between(-1_000_000, 1_000_000)
  lists_events = draw.chance(0.5)
  is_saved = draw.chance(0.5)
  shared_options = "--window-ns {window_ns} --min-sensors {min_sensors} --hold {hold_us}us"
    + if lists_events { " --events" } else { "" }

  expect run_with(
    [
      "--seed {seed} --duration {duration_us}us --width {detector.width} --levels {detector.levels}",
      "--noise-hz {noise_hz} --flash-hz {flash_hz} --silent-sensors {silent_sensors}",
      "--late-strings {late_strings} --delay {delay_us}us --batch {sizes.low}-{sizes.high}",
      if is_saved { "--save saved.txt" } else { "" },
      shared_options,
    ].join(" ")
  ) == 0

  var rng = random.new(seed)
  setup = Ice { detector, duration_ns: 1000 * duration_us, noise_hz, flash_hz }
  run = Run(setup, Faults { late_strings, delay_ns: 1000 * delay_us, silent_sensors }, edit rng)
  trigger = Trigger { detector, window_ns, min_sensors }
  outcome = model_trial(run, trigger, 1000 * hold_us, sizes, rng)
  lines = report.describe_trial(outcome, detector, lists_events)
  expect Stdout.out == "{report.describe_run(run, detector)}\n\nBatches of {sizes}\n{lines}\n"

  if is_saved {
    expect run_with("--replay saved.txt {shared_options}") == 0
    expect Stdout.out.ends_with("\nRefused batches: 0\n\nRecorded batches\n{lines}\n")
  }
}

// One sensor's pulses make one event. They fit in one batch, so a trial corrects them in one call.
const one_event = "--width 1 --levels 1 --late-strings 0 --silent-sensors 0 --min-sensors 1"
  + " --duration 10ms --window-ns 10000000"

test "the command panics if one trial's events differ by a nanosecond in one pulse" {
  expect run_with("{one_event} --batch 1000 --batch 2000 --batch 3000") == 0
  times = try Legacy.correct.calls[0].result
  var shifted = copy times
  shifted[1] += 1

  // The event keeps its span and its members' ids.
  faulty_trial = each(0..3)
  for _ in 0..faulty_trial { Legacy.correct.answer_next(times) }
  Legacy.correct.answer_next(shifted)
  expect panic_message(() => { _ = main() }) == "batch sizes changed the replacement's events"
}

test "the command panics if the old module uses a pulse twice" {
  expect run_with("{one_event} --batch 1000") == 0
  events = try OldBuilder.finish.calls[0].result
  OldBuilder.finish.answer_next(events + events)
  expect panic_message(() => { _ = main() }) == "a pulse was put in events twice"
}

test "a recording's late batch loses the old module an event" {
  text = """
    # 0:2 arrives late
    detector 1 3
    clock 0:2 3000 0
    clock 0:0 1000 0
    clock 0:1 2000 -1000000

    batch 6000 0:1 2200 2042
    batch 6000 0:0 1200 1200 1040
    batch 9000 0:2 3200 3044
    end
    """
  expect replay_text(text, "--hold 1us") == 0
  expect Stdout.out == """
    Replayed 4 pulses in 3 batches on 3 sensors.
    Silent sensors: none
    Refused batches: 0

    Recorded batches
      replacement: 1 event
      old module:  0 events, 1 late pulse dropped
      0 same, 1 lost, 0 split, 0 changed, 0 extra
      lost: 1,000 to 1,300 ns, 3 pulses
        missing 0:0+0 0:1+48 0:2+100

    """
}

test "a replay's events wait for a heartbeat, a report of silence and the run's end" {
  batches = """
    batch 6000 0:1 208 5 81 201
    batch 6000 0:0 208 4 4 80 200
    batch 7000 0:2 12
    batch 8000 0:2 13
    batch 20000 0:2 silent
    """
  expect replay_batches(batches, "--window-ns 100 --min-sensors 2 --events") == 0
  expect Stdout.out == """
    Replayed 7 pulses in 5 batches on 3 sensors.
    Silent sensors: 0:2
    Refused batches: 0

    Recorded batches
      replacement: 3 events
      old module:  3 events, 0 late pulses dropped
      3 same, 0 lost, 0 split, 0 changed, 0 extra
      event: 100 to 200 ns, 3 pulses, waited 7,800 ns for 0:2
        0:0+0 0:0+0 0:1+25
      event: 2,000 to 2,100 ns, 2 pulses, waited 17,900 ns for 0:2
        0:0+0 0:1+25
      event: 5,000 to 5,100 ns, 2 pulses, waited until the end for 0:0
        0:0+0 0:1+25

    """
}

test "a replay lists each bad batch, and goes on without it" {
  batches = """
    # a hub misbehaves
    batch 1000 0:0 120 104
    batch 2000 0:0 120 104
    batch 3000 0:1 9000 8000 99
    batch 4000 0:2 silent 106
    batch 5000 0:2 130 107
    batch 6000 0:2 50
    batch 7000 0:0 119 8000
    batch 9000 0:1 130 105
    """
  expect replay_batches(batches, "--hold 1us --events", zero: 100) == 0
  expect Stdout.out == """
    Replayed 3 pulses in 3 batches on 3 sensors.
    Silent sensors: 0:2
    Refused batches: 5
      line 7: 0:0 went backward
      line 8: 0:1 before the run
      line 10: 0:2 already silent
      line 11: 0:2 before the run
      line 12: 0:0 went backward

    Recorded batches
      replacement: 1 event
      old module:  1 event, 0 late pulses dropped
      1 same, 0 lost, 0 split, 0 changed, 0 extra
      event: 100 to 400 ns, 3 pulses, waited until the end for 0:0
        0:0+0 0:1+25 0:2+50

    """
}

test "a replay's nouns are singular only for 1" {
  (batches, counts) = each(("", "0 pulses in 0 batches"), ("batch 0 0:0 0 0", "1 pulse in 1 batch"))
  expect replay_text("detector 1 1\nclock 0:0 0 0\n{batches}\nend") == 0
  expect Stdout.out.starts_with("Replayed {counts} on 1 sensor.\n")
}

test "silent sensors are in order, and a count has commas but a line number doesn't" {
  batches = "batch 0 0:2 silent\n" + "batch 0 0:0 silent\n".repeat(1001)
  expect replay_text("{one_string()}{batches}end") == 0
  expect Stdout.out.starts_with(
    "Replayed 0 pulses in 2 batches on 3 sensors.\nSilent sensors: 0:0 0:2\nRefused batches: 1,000\n"
  )
  expect Stdout.out.contains("\n  line 1006: 0:0 already silent\n\n")
}

test "a malformed recording gives no report, and its file and fault are named" {
  (rest, message) = each(
    ("batch 1999 0:1 40 5\nend\n", "line 6: it arrives before the last batch"),
    ("", "ends too soon: missing `end`"),
  )
  expect replay_text("{one_string()}batch 2000 0:0 40 4\n{rest}") == 2
  expect Stdout.out.is_empty() and Log.lines == ["flashes: run.txt: {message}"]
}

test "a recording that can't be read is named" {
  expect run_with("--replay absent.txt") == 2
  expect Stdout.out.is_empty() and Log.lines[0].contains("absent.txt")
}

test "a replay refuses a simulation's options by name, even with their default values" {
  (option, value) = each(
    ("--save", "saved.txt"),
    ("--batch", "1"),
    ("--seed", "1"),
    ("--duration", "100ms"),
    ("--width", "1"),
    ("--levels", "20"),
    ("--noise-hz", "500"),
    ("--flash-hz", "200"),
    ("--late-strings", "3"),
    ("--delay", "8ms"),
    ("--silent-sensors", "999"),
  )
  expect replay_text("{one_string()}end\n", option + each(" ", "=") + value) == 2
  expect Stdout.out.is_empty() and Log.lines[0].contains("{option} can't be used with --replay")
}

test "a saved trial's replay repeats its lines, waits included" {
  lines = """
    {example_findings}
      event: 4,106,599 to 4,107,167 ns, 7 pulses, waited 19,356,369 ns for 13:19
        15:15+0 15:14+44 15:15+100 15:17+218 15:17+268 15:18+276 15:19+326
      event: 22,552,753 to 22,553,555 ns, 15 pulses, waited 12,984,614 ns for 9:14
        4:13+0 4:14+8 4:13+125 4:13+125 5:11+225 5:11+250 5:11+300 1:12+350 1:10+452 1:10+502 1:11+539 1:10+602 1:8+646 1:8+696 1:10+702
      event: 24,825,666 to 24,825,966 ns, 3 pulses, waited 13,947,085 ns for 4:0
        9:9+0 5:7+64 5:8+141
      event: 31,025,426 to 31,025,833 ns, 7 pulses, waited 13,587,151 ns for 4:11
        11:2+0 11:2+25 11:0+107 10:1+191 10:0+198 10:1+291 10:1+316
      event: 38,934,612 to 38,936,182 ns, 28 pulses, waited 13,503,087 ns for 4:10
        7:13+0 7:15+26 7:14+98 7:14+148 1:16+156 7:15+226 7:13+250 7:14+273 7:14+373 7:14+398 10:15+498 10:15+498 10:15+548 10:13+572 10:14+676 10:15+698 10:14+751 10:15+848 10:13+872 9:13+892 9:15+945 12:2+1037 9:14+1060 9:14+1185 9:13+1192 9:15+1270 9:13+1317 8:15+1371
      event: 39,598,130 to 39,598,610 ns, 4 pulses, waited 23,238,785 ns for 3:1
        3:0+0 3:1+180 3:2+190 3:0+200

    """
  expect run_with("--seed 38 --duration 50ms --batch 6 --save saved.txt --events") == 0
  expect Stdout.out == """
    {example_heading}

    Batches of 6
    {lines}
    """

  expect run_with("--replay saved.txt --events") == 0
  expect Stdout.out == """
    Replayed 7,971 pulses in 4,162 batches on 320 sensors.
    Silent sensors: 3:1 11:3 11:14 13:19
    Refused batches: 0

    Recorded batches
    {lines}
    """
}

test "a save needs exactly one batch size" {
  expect run_with("--save saved.txt " + each("", "--batch 1 --batch 1")) == 2
  expect Stdout.out.is_empty() and Log.lines[0].contains("--save needs exactly one --batch")
  expect not Fs.files.has("saved.txt")
}

test "a save that fills the disk gives no report, and leaves the earlier file" {
  Fs.files["saved.txt"] = copy "earlier".bytes
  Fs.free_bytes = each(0, 100_000)
  expect run_with("--duration 10ms --batch 1 --save saved.txt") == 2
  expect Stdout.out.is_empty() and Log.lines[0].contains("saved.txt")
  expect Fs.files.size == 1 and Fs.files["saved.txt"] == "earlier".bytes
}

// 0:2 falls silent, and returns with the third pulse of an event.
const one_return = """
  batch 1000 0:2 silent
  batch 2000 0:0 40
  batch 2000 0:1 40
  batch 6000 0:2 200 102
  batch 7000 0:0 200 100
  batch 8000 0:1 200 101
  """

test "with --rejoin, a returning sensor's pulses go to both builders" {
  expect replay_batches(one_return, "--rejoin --events") == 0
  expect Stdout.out == """
    Replayed 3 pulses in 6 batches on 3 sensors.
    Silent sensors: none
    Refused batches: 0

    Recorded batches
      replacement: 1 event
      old module:  1 event, 0 late pulses dropped
      1 same, 0 lost, 0 split, 0 changed, 0 extra
      event: 2,500 to 2,800 ns, 3 pulses, waited 5,200 ns for 0:1
        0:0+0 0:1+25 0:2+50

    """
}

test "without --rejoin, a returning sensor is refused" {
  expect replay_batches(one_return) == 0
  expect Stdout.out == """
    Replayed 2 pulses in 5 batches on 3 sensors.
    Silent sensors: 0:2
    Refused batches: 1
      line 8: 0:2 already silent

    Recorded batches
      replacement: 0 events
      old module:  0 events, 0 late pulses dropped
      0 same, 0 lost, 0 split, 0 changed, 0 extra

    """
}

test "a sensor may rejoin again and again, and waits name it" {
  batches = """
    batch 500 0:2 silent
    batch 2000 0:0 40 4
    batch 2000 0:1 40 5
    batch 3000 0:2 80
    batch 6000 0:0 200 100 160
    batch 6000 0:1 200 101 161
    batch 9000 0:2 140
    batch 12000 0:2 silent
    batch 13000 0:2 240
    batch 14000 0:0 400 300
    batch 14000 0:1 400 301
    """
  expect replay_batches(batches, "--rejoin --min-sensors 2 --events") == 0
  expect Stdout.out == """
    Replayed 8 pulses in 11 batches on 3 sensors.
    Silent sensors: none
    Refused batches: 0

    Recorded batches
      replacement: 4 events
      old module:  4 events, 0 late pulses dropped
      4 same, 0 lost, 0 split, 0 changed, 0 extra
      event: 100 to 400 ns, 2 pulses, waited 1,600 ns for 0:1
        0:0+0 0:1+25
      event: 2,500 to 2,800 ns, 2 pulses, waited 6,200 ns for 0:2
        0:0+0 0:1+25
      event: 4,000 to 4,300 ns, 2 pulses, waited 7,700 ns for 0:2
        0:0+0 0:1+25
      event: 7,500 to 7,800 ns, 2 pulses, waited until the end for 0:2
        0:0+0 0:1+25

    """
}

test "a returning batch that's refused leaves its sensor silent" {
  batches = """
    batch 3000 0:2 200
    batch 4000 0:2 silent
    batch 5000 0:2 300 99
    batch 6000 0:2 300 199
    batch 7000 0:2 199
    batch 9000 0:0 400 320
    batch 9500 0:1 400 321
    """
  expect replay_batches(batches, "--rejoin --min-sensors 2 --events", zero: 100) == 0
  expect Stdout.out == """
    Replayed 2 pulses in 4 batches on 3 sensors.
    Silent sensors: 0:2
    Refused batches: 3
      line 7: 0:2 before the run
      line 8: 0:2 went backward
      line 9: 0:2 went backward

    Recorded batches
      replacement: 1 event
      old module:  1 event, 0 late pulses dropped
      1 same, 0 lost, 0 split, 0 changed, 0 extra
      event: 5,500 to 5,800 ns, 2 pulses, waited 3,700 ns for 0:1
        0:0+0 0:1+25

    """
}

test "a sensor may rejoin after a refusal, right at its last promise" {
  batches = """
    batch 3000 0:2 200
    batch 4000 0:2 silent
    batch 5000 0:2 300 199
    batch 6000 0:2 300 200
    batch 7000 0:0 300 201
    batch 8000 0:1 silent 202
    """
  expect replay_batches(batches, "--rejoin", zero: 100) == 0
  expect Stdout.out == """
    Replayed 3 pulses in 5 batches on 3 sensors.
    Silent sensors: 0:1
    Refused batches: 1
      line 7: 0:2 went backward

    Recorded batches
      replacement: 1 event
      old module:  1 event, 0 late pulses dropped
      1 same, 0 lost, 0 split, 0 changed, 0 extra

    """
}

test "a returning batch that says `silent` counts, and its sensor stays silent" {
  batches = """
    batch 1000 0:2 silent
    batch 1500 0:2 silent
    batch 3000 0:2 silent 102
    batch 6000 0:0 200 100
    batch 7000 0:1 200 101
    """
  expect replay_batches(batches, "--rejoin --events") == 0
  expect Stdout.out == """
    Replayed 3 pulses in 5 batches on 3 sensors.
    Silent sensors: 0:2
    Refused batches: 0

    Recorded batches
      replacement: 1 event
      old module:  1 event, 0 late pulses dropped
      1 same, 0 lost, 0 split, 0 changed, 0 extra
      event: 2,500 to 2,800 ns, 3 pulses, waited 4,200 ns for 0:1
        0:0+0 0:1+25 0:2+50

    """
}

test "the old module may drop a returning pulse as late" {
  batches = """
    batch 1000 0:2 silent
    batch 2000 0:1 40
    batch 11000 0:0 400 100 399
    batch 12000 0:2 400 102
    batch 13000 0:1 400
    """
  expect replay_batches(batches, "--rejoin --min-sensors 2 --hold 1us") == 0
  expect Stdout.out == """
    Replayed 3 pulses in 5 batches on 3 sensors.
    Silent sensors: none
    Refused batches: 0

    Recorded batches
      replacement: 1 event
      old module:  0 events, 1 late pulse dropped
      0 same, 1 lost, 0 split, 0 changed, 0 extra
      lost: 2,500 to 2,800 ns, 2 pulses
        missing 0:0+0 0:2+50

    """
}

test "a returning pulse is late for an event that's out, but not because every sensor was silent" {
  batches = """
    batch 1000 0:1 silent
    batch 3000 0:0 silent 100
    batch 4000 0:1 113 112
    batch 5000 0:1 200 113
    """
  expect replay_batches(batches, "--rejoin --min-sensors 1 --events", levels: 2) == 0
  expect Stdout.out == """
    Replayed 3 pulses in 4 batches on 2 sensors.
    Silent sensors: 0:0
    Refused batches: 0

    Recorded batches
      replacement: 2 events, 1 late pulse dropped
      old module:  1 event, 0 late pulses dropped
      0 same, 0 lost, 0 split, 2 changed, 0 extra
      changed: 2,500 to 2,800 ns, 1 pulse
        old event 2,500 to 3,125 ns
        added 0:1+300 0:1+325
      changed: 2,825 to 3,125 ns, 1 pulse
        old event 2,500 to 3,125 ns
        added 0:0-325 0:1-25
      event: 2,500 to 2,800 ns, 1 pulse, waited 200 ns for 0:0
        0:0+0
      event: 2,825 to 3,125 ns, 1 pulse, waited 1,875 ns for 0:1
        0:1+0

    """
}

test "--rejoin needs --replay" {
  expect run_with("--rejoin" + each("", " --width 1", " --save saved.txt")) == 2
  expect Stdout.out.is_empty() and Log.lines[0].contains("--rejoin needs --replay")
}

test "--rejoin takes no value" {
  expect replay_text("{one_string()}end\n", each("--rejoin=true", "--rejoin true")) == 2
  expect Stdout.out.is_empty()
}

test "a returning batch loses only its late pulse, and only in the replacement" {
  batches = """
    batch 0 0:2 silent
    batch 2000 0:0 40 4
    batch 2000 0:1 40
    batch 6000 0:2 200 10 102
    batch 7000 0:0 200 100
    batch 7000 0:1 200 101
    """
  expect replay_batches(batches, "--rejoin --events") == 0
  expect Stdout.out == """
    Replayed 5 pulses in 6 batches on 3 sensors.
    Silent sensors: none
    Refused batches: 0

    Recorded batches
      replacement: 1 event, 1 late pulse dropped
      old module:  1 event, 0 late pulses dropped
      1 same, 0 lost, 0 split, 0 changed, 0 extra
      event: 2,500 to 2,800 ns, 3 pulses, waited 4,200 ns for 0:1
        0:0+0 0:1+25 0:2+50

    """
}

test "batches after a return lose their late pulses too, and go backward by what was really given" {
  batches = """
    batch 0 0:2 silent
    batch 2000 0:0 40 4
    batch 2000 0:1 40 28
    batch 3000 0:2 8
    batch 3500 0:2 7
    batch 4000 0:0 160 100
    batch 4000 0:1 160
    batch 5000 0:2 20 16 17
    batch 9000 0:2 160 102
    """
  expect replay_batches(batches, "--rejoin --min-sensors 2 --events") == 0
  expect Stdout.out == """
    Replayed 6 pulses in 8 batches on 3 sensors.
    Silent sensors: none
    Refused batches: 1
      line 9: 0:2 went backward

    Recorded batches
      replacement: 2 events, 1 late pulse dropped
      old module:  2 events, 0 late pulses dropped
      1 same, 0 lost, 0 split, 1 changed, 0 extra
      changed: 425 to 725 ns, 2 pulses
        old event 100 to 725 ns
        added 0:0-325 0:2-25
      event: 425 to 725 ns, 2 pulses, waited 8,275 ns for 0:2
        0:2+0 0:1+275
      event: 2,500 to 2,800 ns, 2 pulses, waited 6,200 ns for 0:2
        0:0+0 0:2+50

    """
}

test "streams that return behind the last closed window are level, just after its end" {
  batches = """
    batch 1000 0:0 silent 4
    batch 1000 0:1 silent 5
    batch 1000 0:2 silent
    batch 3000 0:1 10 101
    batch 3000 0:0 12 100
    batch 3000 0:2 silent 6 7 102
    """
  expect replay_batches(batches, "--rejoin --events") == 0
  expect Stdout.out == """
    Replayed 7 pulses in 6 batches on 3 sensors.
    Silent sensors: 0:2
    Refused batches: 0

    Recorded batches
      replacement: 1 event, 2 late pulses dropped
      old module:  2 events, 0 late pulses dropped
      1 same, 0 lost, 0 split, 0 changed, 1 extra
      extra: 100 to 400 ns, 4 pulses
      event: 2,500 to 2,800 ns, 3 pulses, waited until the end for 0:0
        0:0+0 0:1+25 0:2+50

    """
}

test "a pulse or REACHED more than a second after its batch's arrival is refused" {
  batches = """
    batch 1000 0:0 4000000000
    batch 1000 0:1 40 40000041
    batch 6000 0:2 200 102
    batch 7000 0:0 200 100
    batch 7999 0:1 40000320 101
    batch 8000 0:1 40000320 101
    """
  expect replay_batches(batches, "--events") == 0
  expect Stdout.out == """
    Replayed 3 pulses in 3 batches on 3 sensors.
    Silent sensors: none
    Refused batches: 3
      line 5: 0:0 in the future
      line 6: 0:1 in the future
      line 9: 0:1 in the future

    Recorded batches
      replacement: 1 event
      old module:  1 event, 0 late pulses dropped
      1 same, 0 lost, 0 split, 0 changed, 0 extra
      event: 2,500 to 2,800 ns, 3 pulses, waited 5,200 ns for 0:1
        0:0+0 0:1+25 0:2+50

    """
}

test "a pulse far in the future keeps no sensor out" {
  batches = """
    batch 1000 0:0 40 4000000000
    batch 2000 0:0 silent
    batch 2000 0:1 silent
    batch 2000 0:2 silent
    batch 2400 0:0 90
    batch 2400 0:1 90
    batch 6000 0:2 200 102
    batch 7000 0:0 200 100
    batch 7000 0:1 200 101
    """
  expect replay_batches(batches, "--rejoin --events") == 0
  expect Stdout.out == """
    Replayed 3 pulses in 8 batches on 3 sensors.
    Silent sensors: none
    Refused batches: 1
      line 5: 0:0 in the future

    Recorded batches
      replacement: 1 event
      old module:  1 event, 0 late pulses dropped
      1 same, 0 lost, 0 split, 0 changed, 0 extra
      event: 2,500 to 2,800 ns, 3 pulses, waited 4,200 ns for 0:1
        0:0+0 0:1+25 0:2+50

    """
}

test "a report of silence counts even if its batch repeats a pulse" {
  batches = """
    batch 1000 0:3 20 4
    batch 6000 0:0 200 100
    batch 6000 0:1 200 101
    batch 6000 0:2 200 102
    batch 9000 0:3 silent 4 103
    """
  expect replay_batches(batches, "--events", levels: 4) == 0
  expect Stdout.out == """
    Replayed 4 pulses in 4 batches on 4 sensors.
    Silent sensors: 0:3
    Refused batches: 1
      line 10: 0:3 went backward

    Recorded batches
      replacement: 1 event
      old module:  1 event, 0 late pulses dropped
      1 same, 0 lost, 0 split, 0 changed, 0 extra
      event: 2,500 to 2,800 ns, 3 pulses, waited 6,200 ns for 0:3
        0:0+0 0:1+25 0:2+50

    """
}

test "a report of silence counts whatever the reason for refusing its batch" {
  batches = """
    batch 1000 0:3 silent 4000000000 99
    batch 2000 0:4 silent 4000000000
    batch 3000 0:3 4000000000
    batch 4000 0:4 300 203
    batch 6000 0:0 300 200
    batch 6000 0:1 300 201
    batch 6000 0:2 300 202
    """
  expect replay_batches(batches, "--events", levels: 5, zero: 100) == 0
  expect Stdout.out == """
    Replayed 3 pulses in 3 batches on 5 sensors.
    Silent sensors: 0:3 0:4
    Refused batches: 4
      line 7: 0:3 before the run
      line 8: 0:4 in the future
      line 9: 0:3 in the future
      line 10: 0:4 already silent

    Recorded batches
      replacement: 1 event
      old module:  1 event, 0 late pulses dropped
      1 same, 0 lost, 0 split, 0 changed, 0 extra
      event: 2,500 to 2,800 ns, 3 pulses, waited 3,200 ns for 0:2
        0:0+0 0:1+25 0:2+50

    """
}

test "the line of verdicts has commas, like the counts above it" {
  expect run_with("--duration 10ms --batch 4 --min-sensors 1 --hold 1s") == 0
  expect Stdout.out == """
    Simulated 1,600 pulses on 320 sensors.
    Late strings: 8 13 14
    Silent sensors: 0:14 10:16 11:7 12:14

    Batches of 4
      replacement: 1,511 events
      old module:  1,511 events, 0 late pulses dropped
      1,511 same, 0 lost, 0 split, 0 changed, 0 extra

    """
}
