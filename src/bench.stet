// Holds the old module and its replacement side by side, so that a batch goes to both or neither.
import ./builder { Builder }
import ./coincidence { Trigger }
import ./grouper { Event }
import ./legacy { OldBuilder, correct_batch }
import ./readout { Calibration, RawBatch }
import ./timeline { Time }

pub data Trial { new_events: List<Event>, old_events: List<Event>, dropped_pulses: Size }

// Why a hub's batch is refused. The first that fits is given.
pub table BadBatch | description: Str {
  before_the_run   | "before the run"
  already_silent   | "already silent"
  went_backward    | "went backward"
}

pub type Bench {
  pub readonly clocks: List<Calibration>,
  pub readonly new_builder: Builder,
  old_builder: OldBuilder,
  new_events: List<Event> = [],
  old_events: List<Event> = [],
}
  claim @new_events == @new_builder.emitted()

pub fn Bench.new(trigger: Trigger, hold_ns: Time, take clocks: List<Calibration>) -> Bench {
  old_builder = OldBuilder.open(trigger, hold_ns, clocks)
  Bench { clocks, new_builder: Builder(trigger), old_builder }
}

// The batch has to be from one of the detector's sensors. Fails with a BadBatch if it's refused.
pub fn Bench.send(edit self, batch: RawBatch) {
  claim if fails { identical(self, old self) and OldBuilder.add never called }

  // The old module can't take a pulse back, so it only gets what the replacement has accepted.
  corrected = correct_batch(@clocks[batch.sensor], batch) catch _ { fail BadBatch.before_the_run }
  events = @new_builder.add(corrected) catch refusal {
    match refusal {
      :already_silent => fail BadBatch.already_silent
      :went_backward => fail BadBatch.went_backward
      :unknown_sensor | :wrong_sensor => panic("a raw batch is from one sensor, which has a clock")
    }
  }

  @new_events.append(events)

  // The old module has no use for heartbeats, or for reports of silence.
  if batch.pulses.is_empty() { return }
  old_events = @old_builder.add(batch.sensor, batch.pulses) catch _ {
    panic("the old module refused a batch that the replacement accepted")
  }

  @old_events.append(old_events)
}

// Ends the run.
pub fn Bench.finish(take self) -> Trial {
  dropped_pulses = @old_builder.dropped_pulses()
  @new_events.append(@new_builder.finish())
  Bench { old_builder, new_events, old_events, .. } = take self
  Trial { new_events, old_events: old_events + old_builder.finish(), dropped_pulses }
}
