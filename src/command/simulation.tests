// What the command prints for a simulated run.
import random
import ../main { example_heading, run_with }
import ../coincidence { Trigger }
import ../delivery { BatchSizes }
import ../detector { Detector }
import ../ice { Ice }
import ../report
import ../simulation { Faults, Run }
import ../trial { model_trial }

with main

test "with no --batch, there are trials of 1, 4 and 1-16" {
  expect run_with("--seed 38 --duration 50ms") == 0
  expect Stdout.out == """
    {example_heading}

    Batches of 1
      replacement: 6 events
      old module:  6 events, 0 late pulses dropped
      6 same, 0 lost, 0 split, 0 changed, 0 extra

    Batches of 4
      replacement: 6 events
      old module:  6 events, 104 late pulses dropped
      6 same, 0 lost, 0 split, 0 changed, 0 extra

    Batches of 1-16
      replacement: 6 events
      old module:  5 events, 771 late pulses dropped
      3 same, 1 lost, 0 split, 2 changed, 0 extra
      changed: 22,552,753 to 22,553,555 ns, 15 pulses
        old event 22,552,978 to 22,553,555 ns
        missing 4:13+0 4:14+8 4:13+125 4:13+125
      lost: 24,825,666 to 24,825,966 ns, 3 pulses
        missing 9:9+0 5:7+64 5:8+141
      changed: 38,934,612 to 38,936,182 ns, 28 pulses
        old event 38,934,612 to 38,935,760 ns
        missing 9:13+892 9:14+1060 9:14+1185 9:13+1192 9:15+1270 9:13+1317 8:15+1371

    """
}

test "a trial is the same whichever others come before it" {
  expect run_with("--duration 30ms --batch 1-16") == 0
  alone: Text = Stdout.out.utf8_lossy().split_text("\n\n").list()[1]
  expect run_with("--duration 30ms --batch 2-9 --batch 1-16") == 0
  expect Stdout.out.ends_with(alone)
}

test "a run with no time, or no light, has no events" {
  expect run_with(each("--duration 0s", "--duration 5ms --noise-hz 0 --flash-hz 0")) == 0
  expect Stdout.out.starts_with("Simulated 0 pulses")
  expect Stdout.out.ends_with("0 same, 0 lost, 0 split, 0 changed, 0 extra\n")
}

test "every string may be late, and every sensor fall silent" {
  expect run_with("--late-strings 16 --silent-sensors 320 --hold 1s --batch 8") == 0
  expect Stdout.out.ends_with(" same, 0 lost, 0 split, 0 changed, 0 extra\n")
}

test "the line of verdicts has commas, like the counts above it" {
  expect run_with("--duration 10ms --batch 4 --min-sensors 1 --hold 1s") == 0
  expect Stdout.out == """
    Simulated 1,600 pulses on 320 sensors.
    Late strings: 8 13 14
    Silent sensors: 0:14 10:16 11:7 12:14

    Batches of 4
      replacement: 1,511 events
      old module:  1,511 events, 0 late pulses dropped
      1,511 same, 0 lost, 0 split, 0 changed, 0 extra

    """
}

// Each number is drawn from both sides of its default, but a run has only a few hundred pulses.
test "the command prints what the model gives for the same options, and so does its replay" (
  case: u64,
) {
  var draw = random.new(case)
  detector = Detector { width: draw.between(1, 5), levels: draw.between(1, 24) }
  sensors = detector.sensor_count()
  duration_us = draw.between(1, if sensors < 30 { 150_000 } else { 15_000 })
  noise_hz = draw.below(100_000_000 / duration_us / sensors + 1)
  flash_hz = draw.below(30_000_000 / duration_us)
  late_strings = draw.between(0, detector.string_count())
  silent_sensors = draw.between(0, sensors / 3)
  (delay_us, hold_us) = (draw.below(2 * duration_us), draw.below(duration_us))
  window_ns = draw.below(Int(10).pow(draw.between(2, 6)))
  min_sensors = draw.between(1, 6)
  sizes = BatchSizes { low: draw.between(1, 3), high: draw.between(3, 20) }
  seed = draw.between(-1_000_000, 1_000_000)
  lists_events = draw.chance(0.5)
  is_saved = draw.chance(0.5)
  shared_options = "--window-ns {window_ns} --min-sensors {min_sensors} --hold {hold_us}us"
    + if lists_events { " --events" } else { "" }

  expect run_with(
    [
      "--seed {seed} --duration {duration_us}us --width {detector.width} --levels {detector.levels}",
      "--noise-hz {noise_hz} --flash-hz {flash_hz} --silent-sensors {silent_sensors}",
      "--late-strings {late_strings} --delay {delay_us}us --batch {sizes.low}-{sizes.high}",
      if is_saved { "--save saved.txt" } else { "" },
      shared_options,
    ].join(" ")
  ) == 0

  var rng = random.new(seed)
  setup = Ice { detector, duration_ns: 1000 * duration_us, noise_hz, flash_hz }
  run = Run(setup, Faults { late_strings, delay_ns: 1000 * delay_us, silent_sensors }, edit rng)
  trigger = Trigger { detector, window_ns, min_sensors }
  outcome = model_trial(run, trigger, 1000 * hold_us, sizes, rng)
  lines = report.describe_trial(outcome, detector, lists_events)
  expect Stdout.out == "{report.describe_run(run, detector)}\n\nBatches of {sizes}\n{lines}\n"

  if is_saved {
    expect run_with("--replay saved.txt {shared_options}") == 0
    expect Stdout.out.ends_with("\nRefused batches: 0\n\nRecorded batches\n{lines}\n")
  }
}
