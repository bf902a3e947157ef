// Sensors that fall silent and return.
import ../main { replay_batches, replay_text }

with main

// 0:2 falls silent, and returns with the third pulse of an event.
const one_return = """
  batch 1000 0:2 silent
  batch 2000 0:0 40
  batch 2000 0:1 40
  batch 6000 0:2 200 102
  batch 7000 0:0 200 100
  batch 8000 0:1 200 101
  """

test "with --rejoin, a returning sensor's pulses go to both builders" {
  expect replay_batches(one_return, "--rejoin --events") == 0
  expect Stdout.out == """
    Replayed 3 pulses in 6 batches on 3 sensors.
    Silent sensors: none
    Refused batches: 0

    Recorded batches
      replacement: 1 event
      old module:  1 event, 0 late pulses dropped
      1 same, 0 lost, 0 split, 0 changed, 0 extra
      event: 2,500 to 2,800 ns, 3 pulses, waited 5,200 ns for 0:1
        0:0+0 0:1+25 0:2+50

    """
}

test "without --rejoin, a returning sensor is refused" {
  expect replay_batches(one_return) == 0
  expect Stdout.out == """
    Replayed 2 pulses in 5 batches on 3 sensors.
    Silent sensors: 0:2
    Refused batches: 1
      line 8: 0:2 already silent

    Recorded batches
      replacement: 0 events
      old module:  0 events, 0 late pulses dropped
      0 same, 0 lost, 0 split, 0 changed, 0 extra

    """
}

test "a sensor may rejoin again and again, and waits name it" {
  batches = """
    batch 500 0:2 silent
    batch 2000 0:0 40 4
    batch 2000 0:1 40 5
    batch 3000 0:2 80
    batch 6000 0:0 200 100 160
    batch 6000 0:1 200 101 161
    batch 9000 0:2 140
    batch 12000 0:2 silent
    batch 13000 0:2 240
    batch 14000 0:0 400 300
    batch 14000 0:1 400 301
    """
  expect replay_batches(batches, "--rejoin --min-sensors 2 --events") == 0
  expect Stdout.out == """
    Replayed 8 pulses in 11 batches on 3 sensors.
    Silent sensors: none
    Refused batches: 0

    Recorded batches
      replacement: 4 events
      old module:  4 events, 0 late pulses dropped
      4 same, 0 lost, 0 split, 0 changed, 0 extra
      event: 100 to 400 ns, 2 pulses, waited 1,600 ns for 0:1
        0:0+0 0:1+25
      event: 2,500 to 2,800 ns, 2 pulses, waited 6,200 ns for 0:2
        0:0+0 0:1+25
      event: 4,000 to 4,300 ns, 2 pulses, waited 7,700 ns for 0:2
        0:0+0 0:1+25
      event: 7,500 to 7,800 ns, 2 pulses, waited until the end for 0:2
        0:0+0 0:1+25

    """
}

test "a returning batch that says `silent` counts, and its sensor stays silent" {
  batches = """
    batch 1000 0:2 silent
    batch 1500 0:2 silent
    batch 3000 0:2 silent 102
    batch 6000 0:0 200 100
    batch 7000 0:1 200 101
    """
  expect replay_batches(batches, "--rejoin --events") == 0
  expect Stdout.out == """
    Replayed 3 pulses in 5 batches on 3 sensors.
    Silent sensors: 0:2
    Refused batches: 0

    Recorded batches
      replacement: 1 event
      old module:  1 event, 0 late pulses dropped
      1 same, 0 lost, 0 split, 0 changed, 0 extra
      event: 2,500 to 2,800 ns, 3 pulses, waited 4,200 ns for 0:1
        0:0+0 0:1+25 0:2+50

    """
}

test "a returning batch that's refused leaves its sensor silent" {
  batches = """
    batch 3000 0:2 200
    batch 4000 0:2 silent
    batch 5000 0:2 300 99
    batch 6000 0:2 300 199
    batch 7000 0:2 199
    batch 9000 0:0 400 320
    batch 9500 0:1 400 321
    """
  expect replay_batches(batches, "--rejoin --min-sensors 2 --events", zero: 100) == 0
  expect Stdout.out == """
    Replayed 2 pulses in 4 batches on 3 sensors.
    Silent sensors: 0:2
    Refused batches: 3
      line 7: 0:2 before the run
      line 8: 0:2 went backward
      line 9: 0:2 went backward

    Recorded batches
      replacement: 1 event
      old module:  1 event, 0 late pulses dropped
      1 same, 0 lost, 0 split, 0 changed, 0 extra
      event: 5,500 to 5,800 ns, 2 pulses, waited 3,700 ns for 0:1
        0:0+0 0:1+25

    """
}

test "a sensor may rejoin after a refusal, right at its last promise" {
  batches = """
    batch 3000 0:2 200
    batch 4000 0:2 silent
    batch 5000 0:2 300 199
    batch 6000 0:2 300 200
    batch 7000 0:0 300 201
    batch 8000 0:1 silent 202
    """
  expect replay_batches(batches, "--rejoin", zero: 100) == 0
  expect Stdout.out == """
    Replayed 3 pulses in 5 batches on 3 sensors.
    Silent sensors: 0:1
    Refused batches: 1
      line 7: 0:2 went backward

    Recorded batches
      replacement: 1 event
      old module:  1 event, 0 late pulses dropped
      1 same, 0 lost, 0 split, 0 changed, 0 extra

    """
}

test "the old module may drop a returning pulse as late" {
  batches = """
    batch 1000 0:2 silent
    batch 2000 0:1 40
    batch 11000 0:0 400 100 399
    batch 12000 0:2 400 102
    batch 13000 0:1 400
    """
  expect replay_batches(batches, "--rejoin --min-sensors 2 --hold 1us") == 0
  expect Stdout.out == """
    Replayed 3 pulses in 5 batches on 3 sensors.
    Silent sensors: none
    Refused batches: 0

    Recorded batches
      replacement: 1 event
      old module:  0 events, 1 late pulse dropped
      0 same, 1 lost, 0 split, 0 changed, 0 extra
      lost: 2,500 to 2,800 ns, 2 pulses
        missing 0:0+0 0:2+50

    """
}

test "a returning batch loses only its late pulse, and only in the replacement" {
  batches = """
    batch 0 0:2 silent
    batch 2000 0:0 40 4
    batch 2000 0:1 40
    batch 6000 0:2 200 10 102
    batch 7000 0:0 200 100
    batch 7000 0:1 200 101
    """
  expect replay_batches(batches, "--rejoin --events") == 0
  expect Stdout.out == """
    Replayed 5 pulses in 6 batches on 3 sensors.
    Silent sensors: none
    Refused batches: 0

    Recorded batches
      replacement: 1 event, 1 late pulse dropped
      old module:  1 event, 0 late pulses dropped
      1 same, 0 lost, 0 split, 0 changed, 0 extra
      event: 2,500 to 2,800 ns, 3 pulses, waited 4,200 ns for 0:1
        0:0+0 0:1+25 0:2+50

    """
}

test "a returning pulse is late for an event that's out, but not because every sensor was silent" {
  batches = """
    batch 1000 0:1 silent
    batch 3000 0:0 silent 100
    batch 4000 0:1 113 112
    batch 5000 0:1 200 113
    """
  expect replay_batches(batches, "--rejoin --min-sensors 1 --events", levels: 2) == 0
  expect Stdout.out == """
    Replayed 3 pulses in 4 batches on 2 sensors.
    Silent sensors: 0:0
    Refused batches: 0

    Recorded batches
      replacement: 2 events, 1 late pulse dropped
      old module:  1 event, 0 late pulses dropped
      0 same, 0 lost, 0 split, 2 changed, 0 extra
      changed: 2,500 to 2,800 ns, 1 pulse
        old event 2,500 to 3,125 ns
        added 0:1+300 0:1+325
      changed: 2,825 to 3,125 ns, 1 pulse
        old event 2,500 to 3,125 ns
        added 0:0-325 0:1-25
      event: 2,500 to 2,800 ns, 1 pulse, waited 200 ns for 0:0
        0:0+0
      event: 2,825 to 3,125 ns, 1 pulse, waited 1,875 ns for 0:1
        0:1+0

    """
}

test "batches after a return lose their late pulses too, and go backward by what was really given" {
  batches = """
    batch 0 0:2 silent
    batch 2000 0:0 40 4
    batch 2000 0:1 40 28
    batch 3000 0:2 8
    batch 3500 0:2 7
    batch 4000 0:0 160 100
    batch 4000 0:1 160
    batch 5000 0:2 20 16 17
    batch 9000 0:2 160 102
    """
  expect replay_batches(batches, "--rejoin --min-sensors 2 --events") == 0
  expect Stdout.out == """
    Replayed 6 pulses in 8 batches on 3 sensors.
    Silent sensors: none
    Refused batches: 1
      line 9: 0:2 went backward

    Recorded batches
      replacement: 2 events, 1 late pulse dropped
      old module:  2 events, 0 late pulses dropped
      1 same, 0 lost, 0 split, 1 changed, 0 extra
      changed: 425 to 725 ns, 2 pulses
        old event 100 to 725 ns
        added 0:0-325 0:2-25
      event: 425 to 725 ns, 2 pulses, waited 8,275 ns for 0:2
        0:2+0 0:1+275
      event: 2,500 to 2,800 ns, 2 pulses, waited 6,200 ns for 0:2
        0:0+0 0:2+50

    """
}

test "streams that return behind the last closed window are level, just after its end" {
  batches = """
    batch 1000 0:0 silent 4
    batch 1000 0:1 silent 5
    batch 1000 0:2 silent
    batch 3000 0:1 10 101
    batch 3000 0:0 12 100
    batch 3000 0:2 silent 6 7 102
    """
  expect replay_batches(batches, "--rejoin --events") == 0
  expect Stdout.out == """
    Replayed 7 pulses in 6 batches on 3 sensors.
    Silent sensors: 0:2
    Refused batches: 0

    Recorded batches
      replacement: 1 event, 2 late pulses dropped
      old module:  2 events, 0 late pulses dropped
      1 same, 0 lost, 0 split, 0 changed, 1 extra
      extra: 100 to 400 ns, 4 pulses
      event: 2,500 to 2,800 ns, 3 pulses, waited until the end for 0:0
        0:0+0 0:1+25 0:2+50

    """
}

test "a sensor may return at the latest time, behind the longest window" {
  text = """
    detector 1 2
    clock 0:0 0 1000000
    clock 0:1 0 0
    batch 9007199254740991 0:0 silent 281474976710655
    batch 9007199254740991 0:1 silent
    batch 9007199254740991 0:1 5 0 281474976710655
    batch 9007199254740991 0:0 281474976710655
    end

    """
  expect replay_text(text, "--rejoin --min-sensors 1 --window-ns 9007199254740991 --events") == 0
  expect Stdout.out == """
    Replayed 3 pulses in 4 batches on 2 sensors.
    Silent sensors: none
    Refused batches: 0

    Recorded batches
      replacement: 1 event, 2 late pulses dropped
      old module:  1 event, 2 late pulses dropped
      1 same, 0 lost, 0 split, 0 changed, 0 extra
      event: 7,043,911,292,184,141 to 16,051,110,546,925,132 ns, 1 pulse, waited -7,043,911,292,184,141 ns for 0:1
        0:0+0

    """
}
