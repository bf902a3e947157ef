// The command lines that are refused.
import ../main { one_string, replay_text, run_with }

with main

test "an option that's out of range is refused by name" {
  (option, value) = each(
    ("--batch", "0"),
    ("--batch", "5-2"),
    ("--duration", "721h"),
    ("--width", "0"),
    ("--min-sensors", "0"),
    ("--late-strings", "17"),
    ("--silent-sensors", "321"),
  )
  expect run_with("{option} {value}") == 2
  expect Stdout.out.is_empty() and Log.lines.any(line => line.contains(option))
}

test "of several things that are wrong with a simulation, the first is named" {
  (arguments, message) = each(
    ("--rejoin --width 1 --levels 1 --save saved.txt", "--rejoin needs --replay"),
    ("--width 1 --levels 1 --save saved.txt", "--late-strings is more than the detector has"),
    ("--width 1", "--late-strings is more than the detector has"),
    ("--silent-sensors 321 --save saved.txt", "--silent-sensors is more than the detector has"),
    ("--save saved.txt", "--save needs exactly one --batch"),
  )
  expect run_with(arguments) == 2
  expect Stdout.out.is_empty() and Log.lines == ["flashes: {message} (see --help)"]
}

test "a save needs exactly one batch size" {
  expect run_with("--save saved.txt " + each("", "--batch 1 --batch 1")) == 2
  expect Stdout.out.is_empty() and Log.lines[0].contains("--save needs exactly one --batch")
  expect not Fs.files.has("saved.txt")
}

test "--rejoin needs --replay" {
  expect run_with("--rejoin" + each("", " --width 1", " --save saved.txt")) == 2
  expect Stdout.out.is_empty() and Log.lines[0].contains("--rejoin needs --replay")
}

test "--rejoin takes no value" {
  expect replay_text("{one_string()}end\n", each("--rejoin=true", "--rejoin true")) == 2
  expect Stdout.out.is_empty()
}

test "a replay refuses a simulation's options by name, even with their default values" {
  (option, value) = each(
    ("--save", "saved.txt"),
    ("--batch", "1"),
    ("--seed", "1"),
    ("--duration", "100ms"),
    ("--width", "1"),
    ("--levels", "20"),
    ("--noise-hz", "500"),
    ("--flash-hz", "200"),
    ("--late-strings", "3"),
    ("--delay", "8ms"),
    ("--silent-sensors", "999"),
  )
  expect replay_text("{one_string()}end\n", option + each(" ", "=") + value) == 2
  expect Stdout.out.is_empty() and Log.lines[0].contains("{option} can't be used with --replay")
}

test "a replay refuses --width even if it's the recording's own" {
  expect replay_text("{one_string(levels: 1)}end\n", "--width 1") == 2
  expect Stdout.out.is_empty()
  expect Log.lines == ["flashes: --width can't be used with --replay (see --help)"]
}
