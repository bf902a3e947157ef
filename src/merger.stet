// Merges the sensors' streams into one, in time order. A pulse waits here until no active stream
// could still send an earlier one.
import ./detector { Sensor }
import ./timeline { Pulse, Time }

pub type Progress =
  | reached(Time)  // The stream has sent every pulse from before this time.
  | silent         // The stream has sent all that it ever will.

// One delivery from a sensor, and how far its stream has come after it.
pub data Batch { sensor: Sensor, pulses: List<Pulse>, progress: Progress }

pub type Refusal = unknown_sensor | already_silent | wrong_sensor | went_backward

// This is later than the end of any window, with room to spare.
pub const end_of_time = 1 << 60

pub type Horizon = Int where 0 <= it <= end_of_time

// The earliest time that the stream's next pulse could have.
pub fn Progress.horizon(self) -> Horizon {
  match self {
    :reached(time) => time
    :silent => end_of_time
  }
}

pub spec fn is_slowest(horizon: Int, streams: [Progress]) -> Bool {
  every stream in streams { horizon <= stream.horizon() }
    and (horizon == end_of_time or any stream in streams { horizon == stream.horizon() })
}

// A batch has to come from an active stream, hold only that sensor's pulses, and keep that stream's
// earlier promise.
pub spec fn Batch.follows(self, streams: [Progress]) -> Bool {
  @sensor < streams.size
    and streams[@sensor] is :reached(time)
    and time <= @progress.horizon()
    and every pulse in @pulses { pulse.sensor == @sensor and time <= pulse.time }
}

// A stream's horizon when it was last looked at. It may have moved on since.
type Sighting { horizon: Horizon, sensor: Size }

spec fn are_sightings_of(sightings: [Sighting], streams: [Progress]) -> Bool {
  is_heap(sightings, (a, b) => a.horizon < b.horizon)
    and every sighting in sightings {
      sighting.sensor < streams.size and sighting.horizon <= streams[sighting.sensor].horizon()
    }
    and every sensor, _ in streams { is_sighted(sensor, sightings) }
}

spec fn is_sighted(sensor: Int, sightings: [Sighting]) -> Bool {
  any sighting in sightings { sighting.sensor == sensor }
}

pub type Merger {
  pub readonly streams: List<Progress>,
  pub readonly horizon: Horizon,  // No active stream can send a pulse from before this time.
  pub readonly released_until: Horizon = 0,  // Every pulse from before this time has been released.
  waiting: Heap<Pulse>,
  sightings: Heap<Sighting>,
}
  claim are_sightings_of(@sightings.items(), @streams)
  claim is_slowest(@horizon, @streams) and @released_until <= @horizon
  claim is_heap(@waiting.items(), (a, b) => a < b)
  claim every pulse in @waiting.items() { @released_until <= pulse.time }

pub spec fn Merger.held(self) -> [Pulse] { @waiting.items() }

pub fn Merger.new(sensor_count: Size) -> Merger {
  claim result.held().size == 0 and result.released_until == 0
  claim result.streams.size == sensor_count
  claim every stream in result.streams { stream == :reached(0) }

  streams = List.filled(sensor_count, Progress.reached(0))
  var sightings = first_sightings(streams)
  horizon = slowest(streams, edit sightings)
  Merger { streams, horizon, waiting: Heap(), sightings }
}

pub fn Merger.add(edit self, batch: Batch) {
  claim succeeds == batch.follows(old @streams)
  claim if fails { identical(self, old self) }
  claim if succeeds {
    @streams == (old @streams).with_item_at(batch.sensor, batch.progress)
  }

  claim if succeeds { is_permutation(@held(), (old self).held() + batch.pulses) }

  claim @released_until == old @released_until

  before = @streams.get(batch.sensor) else fail Refusal.unknown_sensor
  :reached(promised) = before else fail Refusal.already_silent
  if batch.pulses.any(pulse => pulse.sensor != batch.sensor) { fail Refusal.wrong_sensor }
  if batch.progress.horizon() < promised or batch.pulses.any(pulse => pulse.time < promised) {
    fail Refusal.went_backward
  }

  hold(edit @waiting, batch.pulses)
  @streams[batch.sensor] = batch.progress
  @horizon = slowest(@streams, edit @sightings)
}

// Ends the run. Every stream falls silent, so all the pulses that are waiting can be released.
pub fn Merger.finish(edit self) {
  claim @horizon == end_of_time
  claim @held() == (old self).held() and @released_until == old @released_until

  @streams = List.filled(@streams.size, Progress.silent)
  @horizon = end_of_time
}

pub fn Merger.first_waiting(self) -> Pulse? {
  claim if result is some(first) {
    @held().has(first) and every pulse in @held() { first.time <= pulse.time }
  } else {
    @held().size == 0
  }

  @waiting.peek()
}

// Returns the waiting pulses from before this time.
pub fn Merger.release(edit self, until: Horizon) -> List<Pulse> {
  proved require @released_until <= until <= @horizon
  claim is_permutation(result + @held(), (old self).held())
  claim is_sorted_between(result, old @released_until, until) and @released_until == until

  @released_until = until
  take_before(edit @waiting, until)
}

pub spec fn is_sorted_between(pulses: [Pulse], from: Int, until: Int) -> Bool {
  from <= until
    and pulses.sorted((a, b) => a < b)
    and every pulse in pulses { from <= pulse.time < until }
}

fn first_sightings(streams: [Progress]) -> Heap<Sighting> {
  claim are_sightings_of(result.items(), streams)

  var sightings = Heap<Sighting>()
  for sensor in 0..streams.size {
    sightings.push(Sighting { horizon: 0, sensor }, (a, b) => a.horizon < b.horizon)
  }

  sightings
}

// Streams only move forward, so once the earliest sighting is up to date, no stream is behind it.
// That takes at most one update for each batch received, and not a look at every stream.
fn slowest(streams: [Progress], edit sightings: Heap<Sighting>) -> Horizon {
  proved require are_sightings_of(sightings.items(), streams)
  claim are_sightings_of(sightings.items(), streams)
  claim is_slowest(result, streams)

  while sightings.peek() is some(earliest) {
    current = Sighting { ..earliest, horizon: streams[earliest.sensor].horizon() }
    if current == earliest { return current.horizon }
    sightings.replace_first(current, (a, b) => a.horizon < b.horizon)
  }

  end_of_time
}

fn hold(edit waiting: Heap<Pulse>, pulses: [Pulse]) {
  proved require is_heap(waiting.items(), (a, b) => a < b)
  claim is_heap(waiting.items(), (a, b) => a < b)
  claim is_permutation(waiting.items(), (old waiting).items() + pulses)

  for at, pulse in pulses {
    invariant is_permutation(waiting.items(), (old waiting).items() + pulses[..at])

    waiting.push(pulse, (a, b) => a < b)
  }
}

fn take_before(edit waiting: Heap<Pulse>, horizon: Horizon) -> List<Pulse> {
  proved require is_heap(waiting.items(), (a, b) => a < b)
  claim is_heap(waiting.items(), (a, b) => a < b)
  claim is_permutation(result + waiting.items(), (old waiting).items())
  claim is_sorted_between(result, 0, horizon)
  claim every pulse in waiting.items() { horizon <= pulse.time }

  var released = List<Pulse>()
  while waiting.peek() is some(next) and next.time < horizon {
    invariant is_heap(waiting.items(), (a, b) => a < b)
    invariant every early in released {
      every late in waiting.items() { not (late < early) }
    }

    released.push(next)
    waiting.pop((a, b) => a < b)
  }

  released
}
