// Saving a trial's recording.
import ../main { example_findings, example_heading, run_with }

with main

test "a saved trial's replay repeats its lines, waits included" {
  lines = """
    {example_findings}
      event: 4,106,599 to 4,107,167 ns, 7 pulses, waited 19,356,369 ns for 13:19
        15:15+0 15:14+44 15:15+100 15:17+218 15:17+268 15:18+276 15:19+326
      event: 22,552,753 to 22,553,555 ns, 15 pulses, waited 12,984,614 ns for 9:14
        4:13+0 4:14+8 4:13+125 4:13+125 5:11+225 5:11+250 5:11+300 1:12+350 1:10+452 1:10+502 1:11+539 1:10+602 1:8+646 1:8+696 1:10+702
      event: 24,825,666 to 24,825,966 ns, 3 pulses, waited 13,947,085 ns for 4:0
        9:9+0 5:7+64 5:8+141
      event: 31,025,426 to 31,025,833 ns, 7 pulses, waited 13,587,151 ns for 4:11
        11:2+0 11:2+25 11:0+107 10:1+191 10:0+198 10:1+291 10:1+316
      event: 38,934,612 to 38,936,182 ns, 28 pulses, waited 13,503,087 ns for 4:10
        7:13+0 7:15+26 7:14+98 7:14+148 1:16+156 7:15+226 7:13+250 7:14+273 7:14+373 7:14+398 10:15+498 10:15+498 10:15+548 10:13+572 10:14+676 10:15+698 10:14+751 10:15+848 10:13+872 9:13+892 9:15+945 12:2+1037 9:14+1060 9:14+1185 9:13+1192 9:15+1270 9:13+1317 8:15+1371
      event: 39,598,130 to 39,598,610 ns, 4 pulses, waited 23,238,785 ns for 3:1
        3:0+0 3:1+180 3:2+190 3:0+200

    """
  expect run_with("--seed 38 --duration 50ms --batch 6 --save saved.txt --events") == 0
  expect Stdout.out == """
    {example_heading}

    Batches of 6
    {lines}
    """

  expect run_with("--replay saved.txt --events") == 0
  expect Stdout.out == """
    Replayed 7,971 pulses in 4,162 batches on 320 sensors.
    Silent sensors: 3:1 11:3 11:14 13:19
    Refused batches: 0

    Recorded batches
    {lines}
    """
}

test "a save that fills the disk gives no report, and leaves the earlier file" {
  Fs.files["saved.txt"] = copy "earlier".bytes
  Fs.free_bytes = each(0, 100_000)
  expect run_with("--duration 10ms --batch 1 --save saved.txt") == 2
  expect Stdout.out.is_empty() and Log.lines[0].contains("saved.txt")
  expect Fs.files.size == 1 and Fs.files["saved.txt"] == "earlier".bytes
}
