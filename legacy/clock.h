/* Corrects the sensors' clocks. */
#ifndef ICE_CLOCK_H
#define ICE_CLOCK_H

#include <stdint.h>

struct ice_clock {
  int64_t zero;      /* the 48-bit tick count when the run began */
  int32_t drift_ppb; /* at most a million either way */
};

#define ICE_BEFORE_RUN (-1)

/* Returns nanoseconds since the run began, rounded down, or ICE_BEFORE_RUN. */
int64_t ice_clock_correct(const struct ice_clock *clock, int64_t ticks);

#endif
