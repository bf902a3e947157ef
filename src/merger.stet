// Merges the sensors' streams into one, in time order. A pulse waits here until the builder closes
// a window that ends at or after it. Two times govern that, and every module uses these names:
// - `horizon` is how far the slowest active stream has come. Windows that end before it may close.
// - `closed_until` is the nanosecond after the last closed window's end, or 0 if none has closed.
import ./detector { Sensor }
import ./timeline { Pulse, Time, pulses_since }

pub type Progress =
  | reached(Cutoff)  // The stream has sent every pulse from before this time.
  | silent           // The stream has sent all that it will, unless it rejoins.

// One delivery from a sensor, and how far its stream has come after it.
pub data Batch { sensor: Sensor, pulses: List<Pulse>, progress: Progress }

pub type Refusal = unknown_sensor | already_silent | wrong_sensor | went_backward

// This is later than the end of any window, with room to spare.
pub const end_of_time = 1 << 60

// Divides the pulses from before a time from the rest. Unlike a Time, it can follow any window.
pub type Cutoff = Int where 0 <= it <= end_of_time

// The earliest time that the stream's next pulse could have.
pub fn Progress.sent_until(self) -> Cutoff {
  match self {
    :reached(time) => time
    :silent => end_of_time
  }
}

pub fn Progress.at_least(self, earliest: Cutoff) -> Progress {
  match self {
    :reached(time) => :reached(max(time, earliest))
    :silent => :silent
  }
}

pub spec fn is_slowest(horizon: Int, streams: [Progress]) -> Bool {
  every stream in streams { horizon <= stream.sent_until() }
    and (horizon == end_of_time or any stream in streams { horizon == stream.sent_until() })
}

// Neither its pulses nor its progress are earlier than this time.
pub fn Batch.is_from(self, time: Cutoff) -> Bool {
  claim result == (time <= @progress.sent_until() and every pulse in @pulses { time <= pulse.time })

  time <= @progress.sent_until() and @pulses.all(pulse => time <= pulse.time)
}

// How far a stream had come when it was last looked at. It may have moved on since.
type Sighting { sent_until: Cutoff, sensor: Size }

// One sighting of each active stream. A silent stream's is dropped when it becomes the earliest.
type Sightings { heap: Heap<Sighting>, is_in_heap: List<Bool> }
  claim is_heap(@heap.items(), (a, b) => a.sent_until < b.sent_until)
  claim every sensor, is_in in @is_in_heap {
    if is_in { is_sighted(sensor, @heap.items()) }
  }

spec fn Sightings.are_of(self, streams: [Progress]) -> Bool {
  @is_in_heap.size == streams.size
    and every sighting in @heap.items() {
      sighting.sensor < streams.size
        and sighting.sent_until <= streams[sighting.sensor].sent_until()
    }
    and every sensor, stream in streams { stream is :silent or @is_in_heap[sensor] }
}

spec fn is_sighted(sensor: Int, sightings: [Sighting]) -> Bool {
  any sighting in sightings { sighting.sensor == sensor }
}

pub type Merger {
  pub readonly allows_rejoin: Bool,
  pub readonly streams: List<Progress>,  // how far each counts as having come
  pub readonly promised: List<Cutoff>,  // the last time that each really gave, even if it's silent
  pub readonly horizon: Cutoff,  // No active stream can add a pulse from before this time.
  pub readonly closed_until: Cutoff = 0,  // Every pulse from before this time has been released.
  waiting: Heap<Pulse>,
  sightings: Sightings,
}
  claim @sightings.are_of(@streams) and @promised.size == @streams.size
  claim every sighting in @sightings.heap.items() {
    sighting.sent_until <= max(@promised[sighting.sensor], @closed_until)
  }
  claim every sensor, stream in @streams {
    if stream is :reached(time) {
      time == max(@promised[sensor], @closed_until)
        and (@allows_rejoin or time == @promised[sensor])
    }
  }
  claim is_slowest(@horizon, @streams) and @closed_until <= @horizon
  claim is_heap(@waiting.items(), (a, b) => a < b)
  claim every pulse in @waiting.items() { @closed_until <= pulse.time }

pub spec fn Merger.held(self) -> [Pulse] { @waiting.items() }

// A batch has to hold only its own sensor's pulses, and keep that stream's last promise. Nothing
// that the other streams have done counts against it.
pub spec fn Merger.accepts(self, batch: Batch) -> Bool {
  @streams.get(batch.sensor) is some(stream)
    and (@allows_rejoin or stream is not :silent)
    and batch.is_from(@promised[batch.sensor])
    and every pulse in batch.pulses { pulse.sensor == batch.sensor }
}

pub fn Merger.new(sensor_count: Size, allows_rejoin: Bool = false) -> Merger {
  claim result.held().size == 0 and result.closed_until == 0
  claim result.streams.size == sensor_count and result.allows_rejoin == allows_rejoin
  claim every stream in result.streams { stream == :reached(0) }

  streams = List.filled(sensor_count, Progress.reached(0))
  promised: List<Cutoff> = List.filled(sensor_count, 0)
  var sightings = Sightings { heap: Heap(), is_in_heap: List.filled(sensor_count, false) }
  for sensor in 0..sensor_count { sightings.watch(sensor) }
  horizon = sightings.slowest(streams)
  Merger { allows_rejoin, streams, promised, horizon, waiting: Heap(), sightings }
}

// Returns the first thing that's wrong with this batch, or none if it would be accepted.
pub fn Merger.refusal(self, batch: Batch) -> Refusal? {
  stream = @streams.get(batch.sensor) else return :unknown_sensor
  if stream is :silent and not @allows_rejoin { return :already_silent }
  if batch.pulses.any(pulse => pulse.sensor != batch.sensor) { return :wrong_sensor }
  if not batch.is_from(@promised[batch.sensor]) { return :went_backward }
  none
}

// Nothing waits for a silent stream, so one that rejoins may be behind a closed window. Its pulses
// from before `closed_until` are dropped, and this returns how many.
pub fn Merger.add(edit self, batch: Batch) -> Size {
  claim succeeds == (old self).accepts(batch)
  claim if fails { identical(self, old self) }
  claim if succeeds {
    @streams == (old @streams).with_item_at(batch.sensor, batch.progress.at_least(@closed_until))
  }

  spec kept = pulses_since(old @closed_until, batch.pulses)
  claim if succeeds { is_permutation(@held(), (old self).held() + kept) }
  claim if succeeds { kept.size + result == batch.pulses.size }
  claim if succeeds and not @allows_rejoin { kept == batch.pulses }

  claim @closed_until == old @closed_until and @allows_rejoin == old @allows_rejoin
  claim @promised
    == if succeeds and batch.progress is :reached(time) {
      (old @promised).with_item_at(batch.sensor, time)
    } else {
      old @promised
    }

  if @refusal(batch) is some(reason) { fail reason }

  queue_unless_late(edit @waiting, batch.pulses, @closed_until)
  @streams[batch.sensor] = batch.progress.at_least(@closed_until)
  if batch.progress is :reached(time) {
    @promised[batch.sensor] = time
    @sightings.watch(batch.sensor)
  }

  @horizon = @sightings.slowest(@streams)
  batch.pulses.count(pulse => pulse.time < @closed_until)
}

pub fn Merger.silence(edit self, sensor: Sensor) {
  require sensor < @streams.size
  claim @streams == (old @streams).with_item_at(sensor, :silent) and @held() == (old self).held()

  @streams[sensor] = :silent
  @horizon = @sightings.slowest(@streams)
}

// Ends the run. Every stream falls silent, so all the pulses that are waiting can be released.
pub fn Merger.finish(edit self) {
  claim @horizon == end_of_time
  claim @held() == (old self).held() and @closed_until == old @closed_until

  @streams = List.filled(@streams.size, Progress.silent)
  @horizon = end_of_time
}

pub fn Merger.first_waiting(self) -> Pulse? {
  claim if result is some(first) {
    @held().has(first) and every pulse in @held() { first.time <= pulse.time }
  } else {
    @held().size == 0
  }

  @waiting.peek()
}

// Returns the waiting pulses up to the end of a window that's closing.
pub fn Merger.release(edit self, closed_until: Cutoff) -> List<Pulse> {
  proved require @closed_until <= closed_until <= @horizon
  claim is_permutation(result + @held(), (old self).held())
  claim is_sorted_between(result, old @closed_until, closed_until) and @closed_until == closed_until

  @closed_until = closed_until
  take_before(edit @waiting, closed_until)
}

pub spec fn is_sorted_between(pulses: [Pulse], from: Int, until: Int) -> Bool {
  from <= until
    and pulses.sorted((a, b) => a < b)
    and every pulse in pulses { from <= pulse.time < until }
}

fn Sightings.watch(edit self, sensor: Size) {
  if @is_in_heap[sensor] { return }
  @heap.push(Sighting { sent_until: 0, sensor }, (a, b) => a.sent_until < b.sent_until)
  @is_in_heap[sensor] = true
}

// Streams only move forward, so once the earliest sighting is up to date, no stream is behind it.
// That takes at most one update for each batch received, and not a look at every stream.
fn Sightings.slowest(edit self, streams: [Progress]) -> Cutoff {
  proved require @are_of(streams)
  claim @are_of(streams)
  claim is_slowest(result, streams)

  while @heap.peek() is some(earliest) {
    match streams[earliest.sensor] {
      :reached(time) => {
        if time == earliest.sent_until { return time }
        @heap.replace_first(
          Sighting { ..earliest, sent_until: time },
          (a, b) => a.sent_until < b.sent_until,
        )
      }
      :silent => {
        @is_in_heap[earliest.sensor] = false
        @heap.pop((a, b) => a.sent_until < b.sent_until)
      }
    }
  }

  end_of_time
}

fn queue_unless_late(edit waiting: Heap<Pulse>, pulses: [Pulse], closed_until: Cutoff) {
  proved require is_heap(waiting.items(), (a, b) => a < b)
  claim is_heap(waiting.items(), (a, b) => a < b)
  claim is_permutation(waiting.items(), (old waiting).items() + pulses_since(closed_until, pulses))

  for at, pulse in pulses {
    invariant is_permutation(
      waiting.items(),
      (old waiting).items() + pulses_since(closed_until, pulses[..at]),
    )

    if closed_until <= pulse.time { waiting.push(pulse, (a, b) => a < b) }
  }
}

fn take_before(edit waiting: Heap<Pulse>, closed_until: Cutoff) -> List<Pulse> {
  proved require is_heap(waiting.items(), (a, b) => a < b)
  claim is_heap(waiting.items(), (a, b) => a < b)
  claim is_permutation(result + waiting.items(), (old waiting).items())
  claim is_sorted_between(result, 0, closed_until)
  claim every pulse in waiting.items() { closed_until <= pulse.time }

  var released = List<Pulse>()
  while waiting.peek() is some(next) and next.time < closed_until {
    invariant is_heap(waiting.items(), (a, b) => a < b)
    invariant every early in released {
      every late in waiting.items() { not (late < early) }
    }

    released.push(next)
    waiting.pop((a, b) => a < b)
  }

  released
}
