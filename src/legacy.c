// The glue between legacy.stet and the older trigger.
// files: legacy
// cc: -Ilegacy legacy/clock.c
#include "clock.h"
#include "stet.h"

static struct ice_clock to_ice_clock(Calibration clock) {
  return (struct ice_clock){.zero = clock.zero, .drift_ppb = (int32_t)clock.drift_ppb};
}

static StetOutcome legacy_correct(Calibration clock, IntList readings, StetOutcome ok(IntList)) {
  struct ice_clock ice_clock = to_ice_clock(clock);
  IntList times = {0};
  for (size_t i = 0; i < readings.size; i++) {
    int64_t time = ice_clock_correct(&ice_clock, readings.data[i]);
    if (time == ICE_BEFORE_RUN) return fail_with_BeforeRun((BeforeRun){.ticks = readings.data[i]});
    stet_push(&times, time);
  }
  return ok(times);
}
