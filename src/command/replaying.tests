// What the command prints for a recording, or for one that it can't read.
import ../main { one_string, replay_batches, replay_text, run_with }

with main

test "a recording's late batch loses the old module an event" {
  text = """
    # 0:2 arrives late
    detector 1 3
    clock 0:2 3000 0
    clock 0:0 1000 0
    clock 0:1 2000 -1000000

    batch 6000 0:1 2200 2042
    batch 6000 0:0 1200 1200 1040
    batch 9000 0:2 3200 3044
    end
    """
  expect replay_text(text, "--hold 1us") == 0
  expect Stdout.out == """
    Replayed 4 pulses in 3 batches on 3 sensors.
    Silent sensors: none
    Refused batches: 0

    Recorded batches
      replacement: 1 event
      old module:  0 events, 1 late pulse dropped
      0 same, 1 lost, 0 split, 0 changed, 0 extra
      lost: 1,000 to 1,300 ns, 3 pulses
        missing 0:0+0 0:1+48 0:2+100

    """
}

test "a replay's events wait for a heartbeat, a report of silence and the run's end" {
  batches = """
    batch 6000 0:1 208 5 81 201
    batch 6000 0:0 208 4 4 80 200
    batch 7000 0:2 12
    batch 8000 0:2 13
    batch 20000 0:2 silent
    """
  expect replay_batches(batches, "--window-ns 100 --min-sensors 2 --events") == 0
  expect Stdout.out == """
    Replayed 7 pulses in 5 batches on 3 sensors.
    Silent sensors: 0:2
    Refused batches: 0

    Recorded batches
      replacement: 3 events
      old module:  3 events, 0 late pulses dropped
      3 same, 0 lost, 0 split, 0 changed, 0 extra
      event: 100 to 200 ns, 3 pulses, waited 7,800 ns for 0:2
        0:0+0 0:0+0 0:1+25
      event: 2,000 to 2,100 ns, 2 pulses, waited 17,900 ns for 0:2
        0:0+0 0:1+25
      event: 5,000 to 5,100 ns, 2 pulses, waited until the end for 0:0
        0:0+0 0:1+25

    """
}

test "a replay's nouns are singular only for 1" {
  (batches, counts) = each(("", "0 pulses in 0 batches"), ("batch 0 0:0 0 0", "1 pulse in 1 batch"))
  expect replay_text("detector 1 1\nclock 0:0 0 0\n{batches}\nend") == 0
  expect Stdout.out.starts_with("Replayed {counts} on 1 sensor.\n")
}

test "silent sensors are in order, and a count has commas but a line number doesn't" {
  batches = "batch 0 0:2 silent\n" + "batch 0 0:0 silent\n".repeat(1001)
  expect replay_text("{one_string()}{batches}end") == 0
  expect Stdout.out.starts_with(
    "Replayed 0 pulses in 2 batches on 3 sensors.\nSilent sensors: 0:0 0:2\nRefused batches: 1,000\n"
  )
  expect Stdout.out.contains("\n  line 1006: 0:0 already silent\n\n")
}

test "a malformed recording gives no report, and its file and fault are named" {
  (rest, message) = each(
    ("batch 1999 0:1 40 5\nend\n", "line 6: it arrives before the last batch"),
    ("", "ends too soon: missing `end`"),
  )
  expect replay_text("{one_string()}batch 2000 0:0 40 4\n{rest}") == 2
  expect Stdout.out.is_empty() and Log.lines == ["flashes: run.txt: {message}"]
}

test "a recording that can't be read is named" {
  expect run_with("--replay absent.txt") == 2
  expect Stdout.out.is_empty() and Log.lines[0].contains("absent.txt")
}
