import cli
import io
import random { Rng }
import system
import ./bench { AwaitedEvent }
import ./coincidence { SensorCount, Trigger }
import ./delivery { BatchSizes, Delivery }
import ./detector { Detector, Side }
import ./ice { Hertz, Ice }
import ./recording { Malformed, Recording }
import ./replay { replay_trial }
import ./report
import ./simulation { Faults, Run, longest_run }
import ./timeline { Time }
import ./trial { run_trial }

type Period = Duration where 0s <= it <= longest_run, "must be from 0s to 720h"

// Sends the same simulated or recorded pulses to the old event builder and its replacement, and
// lists the events that differ.
data Options {
  batches: List<BatchSizes> = [
    BatchSizes { low: 1, high: 1 },
    BatchSizes { low: 4, high: 4 },
    BatchSizes { low: 1, high: 16 },
  ],  // readings in a batch, with a trial for each (1, 4 and 1-16 by default)
  seed: Int = 1,  // picks the simulated run
  duration: Period = 100ms,  // how long the run lasts
  width: Side = 4,  // strings along each side of the grid
  levels: Side = 20,  // sensors on each string
  noise_hz: Hertz = 500,  // noise pulses a second, for each sensor
  flash_hz: Hertz = 200,  // flashes a second, for the whole detector
  late_strings: Size = 3,  // how many strings arrive late
  delay: Period = 8ms,  // how late they are
  silent_sensors: Size = 4,  // how many sensors fall silent
  window_ns: Time = 300,  // the length of a coincidence window
  min_sensors: SensorCount = 3,  // distinct neighbors that trigger a window
  hold: Period = 10ms,  // how long the old module buffers a pulse
  events: Bool,  // list the replacement's events, and what each waited for
  save: cli.File?,  // where to write the recording of the one --batch
  replay: cli.File?,  // a recording to send, in place of a simulation
  rejoin: Bool,  // with --replay, let a silent sensor return
}

Options is cli.Cli {
  batches as "--batch SIZES", save as "--save FILE", replay as "--replay FILE"
}

// A simulation takes every option but --rejoin, so long as they fit together.
fn check_simulation_options(options: Options) {
  detector = options.detector()
  if options.rejoin { fail wrong_option("--rejoin needs --replay") }
  if options.late_strings > detector.string_count() {
    fail wrong_option("--late-strings is more than the detector has")
  }

  if options.silent_sensors > detector.sensor_count() {
    fail wrong_option("--silent-sensors is more than the detector has")
  }

  if options.save is not none and options.batches.size != 1 {
    fail wrong_option("--save needs exactly one --batch")
  }
}

// A replay takes only these options.
const replay_options = [
  "--replay", "--window-ns", "--min-sensors", "--hold", "--events", "--rejoin",
]

// Options can't tell a default from the same value that was given, so this reads the arguments.
// Once they've been parsed, any that starts with two dashes is known not to be a value.
fn check_replay_options() {
  for argument in Env.args() {
    (name, _) = argument.cut('=')
    if name.starts_with("--") and name != "--" and not replay_options.has(name) {
      fail wrong_option("{system.unquoted_line(name)} can't be used with --replay")
    }
  }
}

fn wrong_option(message: LogLine) -> cli.Error { cli.invalid("flashes", message) }

fn nanoseconds(period: Period) -> Time { period.micros() * 1000 }

fn Options.detector(self) -> Detector { Detector { width: @width, levels: @levels } }

// A replay's detector comes from its recording.
fn Options.trigger(self, detector: Detector) -> Trigger {
  Trigger { detector, window_ns: @window_ns, min_sensors: @min_sensors }
}

fn Options.simulate(self, edit rng: Rng) -> Run {
  setup = Ice {
    detector: @detector(),
    duration_ns: nanoseconds(@duration),
    noise_hz: @noise_hz,
    flash_hz: @flash_hz,
  }

  faults = Faults {
    late_strings: @late_strings,
    delay_ns: nanoseconds(@delay),
    silent_sensors: @silent_sensors,
  }

  Run(setup, faults, edit rng)
}

fn compare_on_simulation(options: Options) {
  // Each option reaches the simulation or the builders just as it was given.
  claim before random.new(seed) { seed == options.seed }
  claim before Run.new(ice, trouble, _) {
    ice.detector == Detector { width: options.width, levels: options.levels }
      and ice.duration_ns == options.duration.micros() * 1000
      and ice.noise_hz == options.noise_hz
      and ice.flash_hz == options.flash_hz
      and trouble.late_strings == options.late_strings
      and trouble.delay_ns == options.delay.micros() * 1000
      and trouble.silent_sensors == options.silent_sensors
  }

  claim before run_trial(_, rule, hold_ns, _, _) {
    rule.detector == Detector { width: options.width, levels: options.levels }
      and rule.window_ns == options.window_ns
      and rule.min_sensors == options.min_sensors
      and hold_ns == options.hold.micros() * 1000
  }

  claim before run_trial(_, _, _, sizes, _) { options.batches.get(run_trial.calls.size) == sizes }
  claim if succeeds { run_trial.calls.size == options.batches.size }
  claim if fails { recording.save failed _ }

  // Every trial is of the one run that was simulated.
  claim Run.new.calls.size == 1
  claim before run_trial(tried, _, _, _, _) {
    last Run.new returned simulated and simulated == tried
  }

  claim if options.save is none { recording.save never called }

  detector = options.detector()
  var rng = random.new(options.seed)
  run = options.simulate(edit rng)
  if options.save is some(file) {
    // The trial will deliver the same batches again. Saving first means a failure prints no report.
    recording.save(file.path(), detector, run.clocks(), Delivery(run, options.batches[0], rng))
  }

  Console.print(report.describe_run(run, detector))
  print_trials(run, options, rng)
}

// Each trial starts from the same state, so it repeats whichever others are asked for.
fn print_trials(run: Run, options: Options, rng: Rng) {
  detector = options.detector()
  var earlier_events: List<AwaitedEvent>? = none
  for sizes in options.batches {
    outcome = run_trial(run, options.trigger(detector), nanoseconds(options.hold), sizes, rng)
    if earlier_events is some(events) { check_same_events(events, outcome.awaited) }
    Console.print(
      "\nBatches of {sizes}\n{report.describe_trial(outcome, detector, options.events)}"
    )
    earlier_events = outcome.awaited
  }
}

// The proof that batch sizes change no event doesn't reach the simulated delivery, or the clock
// correction in C. The events' waits may differ.
fn check_same_events(a: [AwaitedEvent], b: [AwaitedEvent]) {
  are_same = a.size == b.size and every at, awaited in a { awaited.event == b[at].event }
  if not are_same { panic("batch sizes changed the replacement's events") }
}

fn compare_on_recording(path: Path, options: Options) {
  claim before replay_trial(_, rule, hold_ns, allows_rejoin) {
    rule.window_ns == options.window_ns
      and rule.min_sensors == options.min_sensors
      and hold_ns == options.hold.micros() * 1000
      and allows_rejoin == options.rejoin
  }

  // A recording may turn out to be malformed at its very last line.
  claim if fails { Console.print never called }

  source = Recording.open(path)
  detector = source.detector
  trigger = options.trigger(detector)
  (tally, outcome) = replay_trial(source, trigger, nanoseconds(options.hold), options.rejoin)
  Console.print(report.describe_replay(tally, detector))
  Console.print("\nRecorded batches\n{report.describe_trial(outcome, detector, options.events)}")
}

fn main() -> u8 {
  options = cli.read<Options>("flashes") catch e { return cli.report(e) }
  if options.replay is some(file) {
    check_replay_options() catch e { return cli.report(e) }
    compare_on_recording(file.path(), options) catch e {
      return match e {
        Malformed(fault) => io.report(2, "flashes: {file}: {fault}")
        io.Error(reason) => io.report(2, "flashes: {reason}")
      }
    }
  } else {
    check_simulation_options(options) catch e { return cli.report(e) }
    compare_on_simulation(options) catch e { return io.report(2, "flashes: {e}") }
  }

  0
}
