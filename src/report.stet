// Words the comparison for the person who ran it.
import ./bench { AwaitedEvent, Trial, Wait }
import ./comparison { Finding, Verdict, compare }
import ./detector { Detector }
import ./grouper { Event }
import ./replay { RefusedBatch, Tally }
import ./simulation { Run }
import ./timeline { Pulse, Span }

pub fn describe_run(run: Run, detector: Detector) -> Text {
  var late = Set<Text>(), silent = List<Text>()
  for sensor, source in run.sources {
    if source.delay_ns > 0 { late.add("{detector.string_of(sensor)}") }
    if source.silent_at is not none { silent.push(detector.sensor_name(sensor)) }
  }

  """
    Simulated {count(run.pulse_count(), "pulse")} on {count(run.sources.size, "sensor")}.
    Late strings: {listed(late.keys())}
    Silent sensors: {listed(silent)}
    """
}

pub fn describe_replay(tally: Tally, detector: Detector) -> Text {
  batches = tally.batches.with_noun("batch", "batches")
  sensors = count(detector.sensor_count(), "sensor")
  silent = tally.silent_sensors.map(sensor => detector.sensor_name(sensor))
  var lines: List<Text> = [
    "Replayed {count(tally.pulses, "pulse")} in {batches} on {sensors}.",
    "Silent sensors: {listed(silent)}",
    "Refused batches: {tally.refused.size.with_commas()}",
  ]
  for RefusedBatch { line_number, sensor, reason } in tally.refused {
    lines.push("  line {line_number}: {detector.sensor_name(sensor)} {reason.description}")
  }

  lines.join("\n")
}

// A trial's indented lines, which go below its heading.
pub fn describe_trial(trial: Trial, detector: Detector, lists_events: Bool) -> Text {
  findings = compare(trial.new_events(), trial.old_events)
  totals = Verdict.all.map(verdict => {
    total = findings.count(finding => finding.verdict == verdict)
    "{total.with_commas()} {verdict.name}"
  })

  new_dropped = if trial.new_dropped > 0 { ", {dropped(trial.new_dropped)}" } else { "" }
  var lines: List<Text> = [
    "  replacement: {count(trial.awaited.size, "event")}{new_dropped}",
    "  old module:  {count(trial.old_events.size, "event")}, {dropped(trial.old_dropped)}",
    "  {totals.join(", ")}",
  ]
  for finding in findings {
    if finding.verdict is not :same { lines.append(describe_finding(finding, detector)) }
  }

  if lists_events {
    for AwaitedEvent { event, wait } in trial.awaited {
      lines.push("  event: {event_summary(event)}, {describe_wait(wait, detector)}")
      lines.push("    {listed(event.pulses.map(pulse => pulse_name(pulse, event.span, detector)))}")
    }
  }

  lines.join("\n")
}

fn describe_wait(wait: Wait, detector: Detector) -> Text {
  match wait {
    :for_batch(sensor, ns) => "waited {ns.with_commas()} ns for {detector.sensor_name(sensor)}"
    :until_end(sensor) => "waited until the end for {detector.sensor_name(sensor)}"
  }
}

fn describe_finding(finding: Finding, detector: Detector) -> List<Text> {
  event = finding.event
  var lines: List<Text> = ["  {finding.verdict.name}: {event_summary(event)}"]
  for span in finding.matches { lines.push("    old event {span_name(span)}") }
  for (label, pulses) in [("missing", finding.missing), ("added", finding.added)] {
    names = pulses.map(pulse => pulse_name(pulse, event.span, detector))
    if not names.is_empty() { lines.push("    {label} {listed(names)}") }
  }

  lines
}

fn event_summary(event: Event) -> Text {
  "{span_name(event.span)}, {count(event.pulses.size, "pulse")}"
}

// As in 3:17+250, which is string 3, level 17, 250 ns after the event's start.
fn pulse_name(pulse: Pulse, event: Span, detector: Detector) -> Text {
  offset = pulse.time - event.start
  "{detector.sensor_name(pulse.sensor)}{if offset < 0 { "" } else { "+" }}{offset}"
}

fn span_name(span: Span) -> Text { "{span.start.with_commas()} to {span.end.with_commas()} ns" }

fn dropped(pulses: Size) -> Text { "{count(pulses, "late pulse")} dropped" }

fn count(number: Int, noun: Str) -> Text { number.with_noun(noun, "{noun}s") }

fn listed(names: [Text]) -> Text {
  if names.is_empty() { "none" } else { names.join(" ") }
}
