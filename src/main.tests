// These tests run the real main, with the real C code.
import system { FakeEnv, FakeLog, FakeStdout }

with Env = FakeEnv.new(), Log = FakeLog.new(), Stdout, Console = FakeStdout.new()

fn run_with(arguments: Str) -> u8 {
  Env.arguments = arguments.words().map(word => "{word}")
  Stdout.out.clear()
  main()
}

test "the README's example" {
  expect run_with("--seed 38 --duration 50ms --batch 1 --batch 6") == 0
  expect Stdout.out == """
    Simulated 7,971 pulses on 320 sensors.
    Late strings: 4 8 9
    Silent sensors: 3:1 11:3 11:14 13:19

    Batches of 1
      replacement: 6 events
      old module:  6 events, 0 late pulses dropped
      6 same, 0 lost, 0 split, 0 changed, 0 extra

    Batches of 6
      replacement: 6 events
      old module:  6 events, 399 late pulses dropped
      3 same, 1 lost, 1 split, 1 changed, 0 extra
      changed: 22,552,753 to 22,553,555 ns, 15 pulses
        old event 22,552,878 to 22,553,555 ns
        missing 4:13+0 4:14+8
      lost: 24,825,666 to 24,825,966 ns, 3 pulses
        missing 9:9+0 5:7+64 5:8+141
      split: 38,934,612 to 38,936,182 ns, 28 pulses
        old event 38,934,612 to 38,935,784 ns
        old event 38,935,804 to 38,936,182 ns
        missing 9:14+1060 9:14+1185

    """
}

test "a trial is the same whichever others come before it" {
  expect run_with("--duration 30ms --batch 1-16") == 0
  alone: Text = Stdout.out.utf8_lossy().split_text("\n\n").list()[1]
  expect run_with("--duration 30ms --batch 2-9 --batch 1-16") == 0
  expect Stdout.out.ends_with(alone)
}

test "a run with no time, or no light, has no events" {
  expect run_with(each("--duration 0s", "--duration 5ms --noise-hz 0 --flash-hz 0")) == 0
  expect Stdout.out.starts_with("Simulated 0 pulses")
  expect Stdout.out.ends_with("0 same, 0 lost, 0 split, 0 changed, 0 extra\n")
}

test "every string may be late, and every sensor fall silent" {
  expect run_with("--late-strings 16 --silent-sensors 320 --hold 1s --batch 8") == 0
  expect Stdout.out.ends_with(" same, 0 lost, 0 split, 0 changed, 0 extra\n")
}

test "an option that's out of range is refused by name" {
  (option, value) = each(
    ("--batch", "0"),
    ("--batch", "5-2"),
    ("--duration", "721h"),
    ("--width", "0"),
    ("--min-sensors", "0"),
    ("--late-strings", "17"),
    ("--silent-sensors", "321"),
  )
  expect run_with("{option} {value}") == 2
  expect Stdout.out.is_empty() and Log.lines.any(line => line.contains(option))
}
