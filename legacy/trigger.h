/* The older event builder.
 *
 * It buffers pulses for a fixed time. The cutoff trails the newest pulse from any sensor by
 * hold_ns, windows close as the cutoff passes them, and a pulse that arrives from before the cutoff
 * is dropped. So a silent sensor never stalls it, but a late one loses pulses.
 *
 * It aborts if memory runs out. */
#ifndef ICE_TRIGGER_H
#define ICE_TRIGGER_H

#include <stddef.h>
#include "clock.h"

struct ice_config {
  int32_t width;  /* strings along each side of the grid */
  int32_t levels; /* sensors on each string */
  int32_t min_sensors;
  int64_t window_ns;
  int64_t hold_ns;
};

struct ice_pulse {
  int64_t time;
  int64_t id;
  int32_t sensor;
};

struct ice_event {
  int64_t start, end; /* both included */
  const struct ice_pulse *pulses;
  size_t count;
};

/* Receives each event in time order. Its pulses are only valid during the call. */
struct ice_sink {
  void (*emit)(void *context, const struct ice_event *event);
  void *context;
};

enum ice_status { ICE_OK, ICE_UNKNOWN_SENSOR, ICE_BAD_TICKS };

struct ice_trigger;

/* Copies the clocks. There has to be one for each sensor. */
struct ice_trigger *ice_open(struct ice_config config, const struct ice_clock *clocks);
enum ice_status ice_add(struct ice_trigger *t, int32_t sensor, int64_t ticks, int64_t id);
/* Call this after each batch, to move the cutoff. */
void ice_poll(struct ice_trigger *t, struct ice_sink sink);
/* Call this at the end of the run. */
void ice_flush(struct ice_trigger *t, struct ice_sink sink);
int64_t ice_dropped(const struct ice_trigger *t);
void ice_close(struct ice_trigger *t);

#endif
