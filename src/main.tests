// The tests here and in command/ run the real main, with the real C code. This file has the setup
// that they share, README.md's examples, and the checks that main makes as it runs.
import ./legacy { Legacy, OldBuilder }
import ./panics { panic_message }

with main

pub fn run_with(arguments: Str) -> u8 {
  Env.arguments = arguments.words().map(word => "{word}")
  Stdout.out.clear()
  main()
}

pub fn replay_text(text: Str, arguments: Str = "") -> u8 {
  Fs.files["run.txt"] = copy text.bytes
  run_with("--replay run.txt {arguments}")
}

// A recording's lines before its batches, for one string whose clocks start together and don't
// drift. So with three levels, the first batch is on line 5.
pub fn one_string(levels: Size = 3, zero: Int = 0) -> Text {
  "detector 1 {levels}\n" + List.filled_by(levels, level => "clock 0:{level} {zero} 0\n").join("")
}

pub fn replay_batches(batches: Str, arguments: Str = "", levels: Size = 3, zero: Int = 0) -> u8 {
  replay_text("{one_string(levels, zero)}{batches}\nend", arguments)
}

// What README.md's first example prints about its run, and about its batches of 6.
pub const example_heading = """
  Simulated 7,971 pulses on 320 sensors.
  Late strings: 4 8 9
  Silent sensors: 3:1 11:3 11:14 13:19
  """

pub const example_findings = """
    replacement: 6 events
    old module:  6 events, 399 late pulses dropped
    3 same, 1 lost, 1 split, 1 changed, 0 extra
    changed: 22,552,753 to 22,553,555 ns, 15 pulses
      old event 22,552,878 to 22,553,555 ns
      missing 4:13+0 4:14+8
    lost: 24,825,666 to 24,825,966 ns, 3 pulses
      missing 9:9+0 5:7+64 5:8+141
    split: 38,934,612 to 38,936,182 ns, 28 pulses
      old event 38,934,612 to 38,935,784 ns
      old event 38,935,804 to 38,936,182 ns
      missing 9:14+1060 9:14+1185
  """

test "the README's simulation" {
  expect run_with("--seed 38 --duration 50ms --batch 1 --batch 6") == 0
  expect Stdout.out == """
    {example_heading}

    Batches of 1
      replacement: 6 events
      old module:  6 events, 0 late pulses dropped
      6 same, 0 lost, 0 split, 0 changed, 0 extra

    Batches of 6
    {example_findings}

    """
}

test "the README's recording" {
  text = """
    # Three sensors on one string see a flash, but 0:2 reports it late.
    detector 1 3
    clock 0:0 0 0
    clock 0:1 0 0
    clock 0:2 0 0
    batch 6000 0:0 200 4 200
    batch 6000 0:1 200 5
    batch 9000 0:2 200 6
    end
    """
  expect replay_text(text, "--hold 1us --events") == 0
  expect Stdout.out == """
    Replayed 4 pulses in 3 batches on 3 sensors.
    Silent sensors: none
    Refused batches: 0

    Recorded batches
      replacement: 1 event
      old module:  0 events, 2 late pulses dropped
      0 same, 1 lost, 0 split, 0 changed, 0 extra
      lost: 100 to 400 ns, 3 pulses
        missing 0:0+0 0:1+25 0:2+50
      event: 100 to 400 ns, 3 pulses, waited 8,600 ns for 0:2
        0:0+0 0:1+25 0:2+50

    """
}

// One sensor's pulses make one event. They fit in one batch, so a trial corrects them in one call.
const one_event = "--width 1 --levels 1 --late-strings 0 --silent-sensors 0 --min-sensors 1"
  + " --duration 10ms --window-ns 10000000"

test "the command panics if one trial's events differ by a nanosecond in one pulse" {
  expect run_with("{one_event} --batch 1000 --batch 2000 --batch 3000") == 0
  times = try Legacy.correct.calls[0].result
  var shifted = copy times
  shifted[1] += 1

  // The event keeps its span and its members' ids.
  faulty_trial = each(0..3)
  for _ in 0..faulty_trial { Legacy.correct.answer_next(times) }
  Legacy.correct.answer_next(shifted)
  expect panic_message(() => { _ = main() }) == "batch sizes changed the replacement's events"
}

test "the command panics if the old module uses a pulse twice" {
  expect run_with("{one_event} --batch 1000") == 0
  events = try OldBuilder.finish.calls[0].result
  OldBuilder.finish.answer_next(events + events)
  expect panic_message(() => { _ = main() }) == "a pulse was put in events twice"
}
