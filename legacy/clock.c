#include "clock.h"

#define TICK_NS 25
#define BILLION INT64_C(1000000000)

int64_t ice_clock_correct(const struct ice_clock *clock, int64_t ticks) {
  if (ticks < clock->zero) return ICE_BEFORE_RUN;

  /* Whole seconds are scaled apart from the rest, so that neither product overflows. */
  int64_t nominal = (ticks - clock->zero) * TICK_NS;
  int64_t rate = BILLION + clock->drift_ppb;
  return nominal / BILLION * rate + nominal % BILLION * rate / BILLION;
}
