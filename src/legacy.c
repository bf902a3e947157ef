// The glue between legacy.stet and the older trigger.
// files: legacy
// cc: -Ilegacy legacy/clock.c legacy/trigger.c
#include "clock.h"
#include "stet.h"
#include "trigger.h"

static struct ice_clock to_ice_clock(Calibration clock) {
  return (struct ice_clock){.zero = clock.zero, .drift_ppb = (int32_t)clock.drift_ppb};
}

static StetOutcome legacy_correct(Calibration clock, IntList readings, StetOutcome ok(IntList)) {
  struct ice_clock ice_clock = to_ice_clock(clock);
  IntList times = {0};
  for (size_t i = 0; i < readings.size; i++) {
    int64_t time = ice_clock_correct(&ice_clock, readings.data[i]);
    if (time == ICE_BEFORE_RUN) return fail_with_BeforeRun((BeforeRun){.ticks = readings.data[i]});
    stet_push(&times, time);
  }
  return ok(times);
}

static struct ice_trigger *trigger_of(OldBuilder *self) { return (struct ice_trigger *)self; }

static void collect(void *context, const struct ice_event *event) {
  PulseList pulses = {0};
  for (size_t i = 0; i < event->count; i++) {
    struct ice_pulse pulse = event->pulses[i];
    stet_push(&pulses, (Pulse){.time = pulse.time, .sensor = pulse.sensor, .id = pulse.id});
  }
  EventList *events = context;
  stet_push(events, (Event){.span = {.start = event->start, .end = event->end}, .pulses = pulses});
}

static OldBuilder *legacy_OldBuilder_open(Trigger trigger, int64_t hold_ns,
                                          CalibrationList clocks) {
  struct ice_clock *ice_clocks = stet_allocate(clocks.size * sizeof *ice_clocks);
  for (size_t i = 0; i < clocks.size; i++) ice_clocks[i] = to_ice_clock(clocks.data[i]);
  struct ice_config config = {
    .width = (int32_t)trigger.detector.width,
    .levels = (int32_t)trigger.detector.levels,
    .min_sensors = (int32_t)trigger.min_sensors,
    .window_ns = trigger.window_ns,
    .hold_ns = hold_ns,
  };
  return (OldBuilder *)ice_open(config, ice_clocks);
}

static StetOutcome legacy_OldBuilder_add(OldBuilder *self, int64_t sensor, RawPulseList pulses,
                                         StetOutcome ok(EventList)) {
  for (size_t i = 0; i < pulses.size; i++) {
    RawPulse pulse = pulses.data[i];
    switch (ice_add(trigger_of(self), (int32_t)sensor, pulse.ticks, pulse.id)) {
      case ICE_OK: break;
      case ICE_UNKNOWN_SENSOR: return fail_with_UnknownSensor((UnknownSensor){.sensor = sensor});
      case ICE_BAD_TICKS: return fail_with_BeforeRun((BeforeRun){.ticks = pulse.ticks});
    }
  }
  EventList events = {0};
  ice_poll(trigger_of(self), (struct ice_sink){collect, &events});
  return ok(events);
}

static int64_t legacy_OldBuilder_dropped_pulses(OldBuilder *self) {
  return ice_dropped(trigger_of(self));
}

static void legacy_free_OldBuilder(OldBuilder *self) { ice_close(trigger_of(self)); }

static EventList legacy_OldBuilder_finish(OldBuilder *self) {
  EventList events = {0};
  ice_flush(trigger_of(self), (struct ice_sink){collect, &events});
  legacy_free_OldBuilder(self);
  return events;
}
