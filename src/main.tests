// These tests run the real main, with the real C code.
import system { FakeEnv, FakeLog, FakeStdout }
import ./legacy { Legacy, OldBuilder }
import ./panics { panic_message }
import ./trial { model_trial }

with Env = FakeEnv.new(), Log = FakeLog.new(), Stdout, Console = FakeStdout.new()

fn run_with(arguments: Str) -> u8 {
  Env.arguments = arguments.words().map(word => "{word}")
  Stdout.out.clear()
  main()
}

test "the README's example" {
  expect run_with("--seed 38 --duration 50ms --batch 1 --batch 6") == 0
  expect Stdout.out == """
    Simulated 7,971 pulses on 320 sensors.
    Late strings: 4 8 9
    Silent sensors: 3:1 11:3 11:14 13:19

    Batches of 1
      replacement: 6 events
      old module:  6 events, 0 late pulses dropped
      6 same, 0 lost, 0 split, 0 changed, 0 extra

    Batches of 6
      replacement: 6 events
      old module:  6 events, 399 late pulses dropped
      3 same, 1 lost, 1 split, 1 changed, 0 extra
      changed: 22,552,753 to 22,553,555 ns, 15 pulses
        old event 22,552,878 to 22,553,555 ns
        missing 4:13+0 4:14+8
      lost: 24,825,666 to 24,825,966 ns, 3 pulses
        missing 9:9+0 5:7+64 5:8+141
      split: 38,934,612 to 38,936,182 ns, 28 pulses
        old event 38,934,612 to 38,935,784 ns
        old event 38,935,804 to 38,936,182 ns
        missing 9:14+1060 9:14+1185

    """
}

test "a trial is the same whichever others come before it" {
  expect run_with("--duration 30ms --batch 1-16") == 0
  alone: Text = Stdout.out.utf8_lossy().split_text("\n\n").list()[1]
  expect run_with("--duration 30ms --batch 2-9 --batch 1-16") == 0
  expect Stdout.out.ends_with(alone)
}

test "a run with no time, or no light, has no events" {
  expect run_with(each("--duration 0s", "--duration 5ms --noise-hz 0 --flash-hz 0")) == 0
  expect Stdout.out.starts_with("Simulated 0 pulses")
  expect Stdout.out.ends_with("0 same, 0 lost, 0 split, 0 changed, 0 extra\n")
}

test "every string may be late, and every sensor fall silent" {
  expect run_with("--late-strings 16 --silent-sensors 320 --hold 1s --batch 8") == 0
  expect Stdout.out.ends_with(" same, 0 lost, 0 split, 0 changed, 0 extra\n")
}

test "an option that's out of range is refused by name" {
  (option, value) = each(
    ("--batch", "0"),
    ("--batch", "5-2"),
    ("--duration", "721h"),
    ("--width", "0"),
    ("--min-sensors", "0"),
    ("--late-strings", "17"),
    ("--silent-sensors", "321"),
  )
  expect run_with("{option} {value}") == 2
  expect Stdout.out.is_empty() and Log.lines.any(line => line.contains(option))
}

// Each number is drawn from both sides of its default, but a run has only a few hundred pulses.
test "the command prints what the model gives for the same options" (case: u64) {
  var draw = random.new(case)
  detector = Detector { width: draw.between(1, 5), levels: draw.between(1, 24) }
  sensors = detector.sensor_count()
  duration_us = draw.between(1, if sensors < 30 { 150_000 } else { 15_000 })
  noise_hz = draw.below(100_000_000 / duration_us / sensors + 1)
  flash_hz = draw.below(30_000_000 / duration_us)
  late_strings = draw.between(0, detector.string_count())
  silent_sensors = draw.between(0, sensors / 3)
  (delay_us, hold_us) = (draw.below(2 * duration_us), draw.below(duration_us))
  window_ns = draw.below(Int(10).pow(draw.between(2, 6)))
  min_sensors = draw.between(1, 6)
  sizes = BatchSizes { low: draw.between(1, 3), high: draw.between(3, 20) }
  seed = draw.between(-1_000_000, 1_000_000)
  lists_events = draw.chance(0.5)

  expect run_with(
    [
      "--seed {seed} --duration {duration_us}us --width {detector.width} --levels {detector.levels}",
      "--noise-hz {noise_hz} --flash-hz {flash_hz} --silent-sensors {silent_sensors}",
      "--late-strings {late_strings} --delay {delay_us}us --hold {hold_us}us",
      "--window-ns {window_ns} --min-sensors {min_sensors} --batch {sizes.low}-{sizes.high}",
      if lists_events { "--events" } else { "" },
    ].join(" ")
  ) == 0

  var rng = random.new(seed)
  setup = Ice { detector, duration_ns: 1000 * duration_us, noise_hz, flash_hz }
  run = Run(setup, Faults { late_strings, delay_ns: 1000 * delay_us, silent_sensors }, edit rng)
  trigger = Trigger { detector, window_ns, min_sensors }
  outcome = model_trial(run, trigger, 1000 * hold_us, sizes, rng)
  lines = report.describe_trial(outcome, detector, lists_events)
  expect Stdout.out == "{report.describe_run(run, detector)}\n\nBatches of {sizes}\n{lines}\n"
}

// One sensor's pulses make one event. They fit in one batch, so a trial corrects them in one call.
const one_event = "--width 1 --levels 1 --late-strings 0 --silent-sensors 0 --min-sensors 1"
  + " --duration 10ms --window-ns 10000000"

test "the command panics if one trial's events differ by a nanosecond in one pulse" {
  expect run_with("{one_event} --batch 1000 --batch 2000 --batch 3000") == 0
  times = try Legacy.correct.calls[0].result
  var shifted = copy times
  shifted[1] += 1

  // The event keeps its span and its members' ids.
  faulty_trial = each(0..3)
  for _ in 0..faulty_trial { Legacy.correct.answer_next(times) }
  Legacy.correct.answer_next(shifted)
  expect panic_message(() => { _ = main() }) == "batch sizes changed the replacement's events"
}

test "the command panics if the old module uses a pulse twice" {
  expect run_with("{one_event} --batch 1000") == 0
  events = try OldBuilder.finish.calls[0].result
  OldBuilder.finish.answer_next(events + events)
  expect panic_message(() => { _ = main() }) == "a pulse was put in events twice"
}
