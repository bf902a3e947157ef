// A recording's bad batches, and what still counts of them.
import ../main { replay_batches, replay_text }

with main

test "a replay lists each bad batch, and goes on without it" {
  batches = """
    # a hub misbehaves
    batch 1000 0:0 120 104
    batch 2000 0:0 120 104
    batch 3000 0:1 9000 8000 99
    batch 4000 0:2 silent 106
    batch 5000 0:2 130 107
    batch 6000 0:2 50
    batch 7000 0:0 119 8000
    batch 9000 0:1 130 105
    """
  expect replay_batches(batches, "--hold 1us --events", zero: 100) == 0
  expect Stdout.out == """
    Replayed 3 pulses in 3 batches on 3 sensors.
    Silent sensors: 0:2
    Refused batches: 5
      line 7: 0:0 went backward
      line 8: 0:1 before the run
      line 10: 0:2 already silent
      line 11: 0:2 before the run
      line 12: 0:0 went backward

    Recorded batches
      replacement: 1 event
      old module:  1 event, 0 late pulses dropped
      1 same, 0 lost, 0 split, 0 changed, 0 extra
      event: 100 to 400 ns, 3 pulses, waited until the end for 0:0
        0:0+0 0:1+25 0:2+50

    """
}

test "a repeated batch is kept twice, and a wrapped clock holds events up until it's silent" {
  text = """
    detector 1 3
    clock 0:0 0 0
    clock 0:1 0 0
    clock 0:2 281474976710646 0
    batch 200 0:2 281474976710654
    batch 2500 0:0 100 100
    batch 2500 0:0 100 100
    batch 6000 0:0 200
    batch 6000 0:1 200 101
    batch 6000 0:2 190 92
    batch 20000 0:2 silent
    end

    """
  expect replay_text(text, "--min-sensors 2 --events") == 0
  expect Stdout.out == """
    Replayed 3 pulses in 6 batches on 3 sensors.
    Silent sensors: 0:2
    Refused batches: 1
      line 10: 0:2 before the run

    Recorded batches
      replacement: 1 event
      old module:  1 event, 0 late pulses dropped
      1 same, 0 lost, 0 split, 0 changed, 0 extra
      event: 2,500 to 2,800 ns, 3 pulses, waited 17,200 ns for 0:2
        0:0+0 0:0+0 0:1+25

    """
}

test "a pulse or REACHED more than a second after its batch's arrival is refused" {
  batches = """
    batch 1000 0:0 4000000000
    batch 1000 0:1 40 40000041
    batch 6000 0:2 200 102
    batch 7000 0:0 200 100
    batch 7999 0:1 40000320 101
    batch 8000 0:1 40000320 101
    """
  expect replay_batches(batches, "--events") == 0
  expect Stdout.out == """
    Replayed 3 pulses in 3 batches on 3 sensors.
    Silent sensors: none
    Refused batches: 3
      line 5: 0:0 in the future
      line 6: 0:1 in the future
      line 9: 0:1 in the future

    Recorded batches
      replacement: 1 event
      old module:  1 event, 0 late pulses dropped
      1 same, 0 lost, 0 split, 0 changed, 0 extra
      event: 2,500 to 2,800 ns, 3 pulses, waited 5,200 ns for 0:1
        0:0+0 0:1+25 0:2+50

    """
}

test "a pulse far in the future keeps no sensor out" {
  batches = """
    batch 1000 0:0 40 4000000000
    batch 2000 0:0 silent
    batch 2000 0:1 silent
    batch 2000 0:2 silent
    batch 2400 0:0 90
    batch 2400 0:1 90
    batch 6000 0:2 200 102
    batch 7000 0:0 200 100
    batch 7000 0:1 200 101
    """
  expect replay_batches(batches, "--rejoin --events") == 0
  expect Stdout.out == """
    Replayed 3 pulses in 8 batches on 3 sensors.
    Silent sensors: none
    Refused batches: 1
      line 5: 0:0 in the future

    Recorded batches
      replacement: 1 event
      old module:  1 event, 0 late pulses dropped
      1 same, 0 lost, 0 split, 0 changed, 0 extra
      event: 2,500 to 2,800 ns, 3 pulses, waited 4,200 ns for 0:1
        0:0+0 0:1+25 0:2+50

    """
}

test "a report of silence counts even if its batch repeats a pulse" {
  batches = """
    batch 1000 0:3 20 4
    batch 6000 0:0 200 100
    batch 6000 0:1 200 101
    batch 6000 0:2 200 102
    batch 9000 0:3 silent 4 103
    """
  expect replay_batches(batches, "--events", levels: 4) == 0
  expect Stdout.out == """
    Replayed 4 pulses in 4 batches on 4 sensors.
    Silent sensors: 0:3
    Refused batches: 1
      line 10: 0:3 went backward

    Recorded batches
      replacement: 1 event
      old module:  1 event, 0 late pulses dropped
      1 same, 0 lost, 0 split, 0 changed, 0 extra
      event: 2,500 to 2,800 ns, 3 pulses, waited 6,200 ns for 0:3
        0:0+0 0:1+25 0:2+50

    """
}

test "a report of silence counts whatever the reason for refusing its batch" {
  batches = """
    batch 1000 0:3 silent 4000000000 99
    batch 2000 0:4 silent 4000000000
    batch 3000 0:3 4000000000
    batch 4000 0:4 300 203
    batch 6000 0:0 300 200
    batch 6000 0:1 300 201
    batch 6000 0:2 300 202
    """
  expect replay_batches(batches, "--events", levels: 5, zero: 100) == 0
  expect Stdout.out == """
    Replayed 3 pulses in 3 batches on 5 sensors.
    Silent sensors: 0:3 0:4
    Refused batches: 4
      line 7: 0:3 before the run
      line 8: 0:4 in the future
      line 9: 0:3 in the future
      line 10: 0:4 already silent

    Recorded batches
      replacement: 1 event
      old module:  1 event, 0 late pulses dropped
      1 same, 0 lost, 0 split, 0 changed, 0 extra
      event: 2,500 to 2,800 ns, 3 pulses, waited 3,200 ns for 0:2
        0:0+0 0:1+25 0:2+50

    """
}
