// What the command prints for a recording, or for one that it can't read.
import ../main { one_string, replay_batches, replay_text, run_with }

with main

test "a recording's late batch loses the old module an event" {
  text = """
    # 0:2 arrives late
    detector 1 3
    clock 0:2 3000 0
    clock 0:0 1000 0
    clock 0:1 2000 -1000000

    batch 6000 0:1 2200 2042
    batch 6000 0:0 1200 1200 1040
    batch 9000 0:2 3200 3044
    end
    """
  expect replay_text(text, "--hold 1us") == 0
  expect Stdout.out == """
    Replayed 4 pulses in 3 batches on 3 sensors.
    Silent sensors: none
    Refused batches: 0

    Recorded batches
      replacement: 1 event
      old module:  0 events, 1 late pulse dropped
      0 same, 1 lost, 0 split, 0 changed, 0 extra
      lost: 1,000 to 1,300 ns, 3 pulses
        missing 0:0+0 0:1+48 0:2+100

    """
}

test "a replay's events wait for a heartbeat, a report of silence and the run's end" {
  batches = """
    batch 6000 0:1 208 5 81 201
    batch 6000 0:0 208 4 4 80 200
    batch 7000 0:2 12
    batch 8000 0:2 13
    batch 20000 0:2 silent
    """
  expect replay_batches(batches, "--window-ns 100 --min-sensors 2 --events") == 0
  expect Stdout.out == """
    Replayed 7 pulses in 5 batches on 3 sensors.
    Silent sensors: 0:2
    Refused batches: 0

    Recorded batches
      replacement: 3 events
      old module:  3 events, 0 late pulses dropped
      3 same, 0 lost, 0 split, 0 changed, 0 extra
      event: 100 to 200 ns, 3 pulses, waited 7,800 ns for 0:2
        0:0+0 0:0+0 0:1+25
      event: 2,000 to 2,100 ns, 2 pulses, waited 17,900 ns for 0:2
        0:0+0 0:1+25
      event: 5,000 to 5,100 ns, 2 pulses, waited until the end for 0:0
        0:0+0 0:1+25

    """
}

test "neighbors are at most one string away, diagonals included, and don't wrap around" {
  text = """
    detector 3 1
    clock 0:0 0 0
    clock 1:0 0 0
    clock 2:0 0 0
    clock 3:0 0 0
    clock 4:0 0 0
    clock 5:0 0 0
    clock 6:0 0 0
    clock 7:0 0 0
    clock 8:0 0 0
    batch 10000 0:0 400 100
    batch 10000 2:0 400 4 101
    batch 10000 3:0 400 5 102
    batch 10000 4:0 400 200 300
    batch 10000 8:0 400 212 313
    end

    """
  expect replay_text(text, "--min-sensors 2 --events") == 0
  expect Stdout.out == """
    Replayed 9 pulses in 5 batches on 9 sensors.
    Silent sensors: none
    Refused batches: 0

    Recorded batches
      replacement: 2 events
      old module:  2 events, 0 late pulses dropped
      2 same, 0 lost, 0 split, 0 changed, 0 extra
      event: 2,500 to 2,800 ns, 3 pulses, waited until the end for 1:0
        0:0+0 2:0+25 3:0+50
      event: 5,000 to 5,300 ns, 2 pulses, waited until the end for 1:0
        4:0+0 8:0+300

    """
}

test "a replay's nouns are singular only for 1" {
  (batches, counts) = each(("", "0 pulses in 0 batches"), ("batch 0 0:0 0 0", "1 pulse in 1 batch"))
  expect replay_text("detector 1 1\nclock 0:0 0 0\n{batches}\nend") == 0
  expect Stdout.out.starts_with("Replayed {counts} on 1 sensor.\n")
}

test "silent sensors are in order, and a count has commas but a line number doesn't" {
  batches = "batch 0 0:2 silent\n" + "batch 0 0:0 silent\n".repeat(1001)
  expect replay_text("{one_string()}{batches}end") == 0
  expect Stdout.out.starts_with(
    "Replayed 0 pulses in 2 batches on 3 sensors.\nSilent sensors: 0:0 0:2\nRefused batches: 1,000\n"
  )
  expect Stdout.out.contains("\n  line 1006: 0:0 already silent\n\n")
}

test "a recording may have CR LF, tabs, indented lines and a comment after its end" {
  text = """
    detector 1 5
      clock 0:0 0 0
      clock 0:1 0 0
      clock 0:2 0 0
      clock 0:3 0 0
      clock 0:4 0 0
      # two sensors are dead
    batch 0 0:1 silent
    batch 0 0:3 silent
    batch 3000 0:0 200 4 101 113
    batch 3000 0:4 200 6 102 114
    batch 3000\t0:2 200 5 100 112
    end
    # done

    """
  expect replay_text(text.replace("\n", "\r\n"), "--events") == 0
  expect Stdout.out == """
    Replayed 9 pulses in 5 batches on 5 sensors.
    Silent sensors: 0:1 0:3
    Refused batches: 0

    Recorded batches
      replacement: 1 event
      old module:  1 event, 0 late pulses dropped
      1 same, 0 lost, 0 split, 0 changed, 0 extra
      event: 2,500 to 3,100 ns, 6 pulses, waited -100 ns for 0:2
        0:2+0 0:0+25 0:4+50 0:2+300 0:0+325 0:4+350

    """
}

test "a malformed recording gives no report, and its file and fault are named" {
  (rest, message) = each(
    ("batch 1999 0:1 40 5\nend\n", "line 6: it arrives before the last batch"),
    ("", "ends too soon: missing `end`"),
  )
  expect replay_text("{one_string()}batch 2000 0:0 40 4\n{rest}") == 2
  expect Stdout.out.is_empty() and Log.lines == ["flashes: run.txt: {message}"]
}

test "the first sensor that has no clock is named" {
  expect replay_text("detector 1 4\nclock 0:3 0 0\nclock 0:0 0 0\nbatch 0 0:0 0\nend\n") == 2
  expect Stdout.out.is_empty()
  expect Log.lines == ["flashes: run.txt: line 4: missing the clock for 0:1"]
}

test "a recording that can't be read is named" {
  expect run_with("--replay absent.txt") == 2
  expect Stdout.out.is_empty() and Log.lines[0].contains("absent.txt")
}
