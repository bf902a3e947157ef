#include "trigger.h"

#include <stdlib.h>
#include <string.h>

#define NEAR_STRINGS 1
#define NEAR_LEVELS 2
#define NEVER_LIT (-1)

struct buffer {
  struct ice_pulse *at;
  size_t count, capacity;
};

struct ice_trigger {
  struct ice_config config;
  struct ice_clock *clocks;
  int32_t sensor_count;
  int64_t newest, cutoff, dropped;
  struct buffer held;   /* a heap of the pulses from the cutoff on */
  struct buffer sorted; /* earlier ones that a window or the open event still needs */
  size_t next_opener;   /* the first in `sorted` whose window hasn't closed */
  size_t next_to_count; /* the first in `sorted` that no closed window has reached */
  int64_t *last_lit;    /* the time of each sensor's latest pulse before that one */
  int has_event;
  int64_t event_start, event_end;
};

static void append(struct buffer *buffer, struct ice_pulse pulse) {
  if (buffer->count == buffer->capacity) {
    buffer->capacity = buffer->capacity ? 2 * buffer->capacity : 16;
    buffer->at = realloc(buffer->at, buffer->capacity * sizeof pulse);
    if (!buffer->at) abort();
  }
  buffer->at[buffer->count++] = pulse;
}

static int is_before(struct ice_pulse a, struct ice_pulse b) {
  if (a.time != b.time) return a.time < b.time;
  if (a.sensor != b.sensor) return a.sensor < b.sensor;
  return a.id < b.id;
}

static void heap_push(struct buffer *heap, struct ice_pulse pulse) {
  size_t i = heap->count;
  append(heap, pulse);
  for (; i > 0 && is_before(pulse, heap->at[(i - 1) / 2]); i = (i - 1) / 2)
    heap->at[i] = heap->at[(i - 1) / 2];
  heap->at[i] = pulse;
}

static struct ice_pulse heap_pop(struct buffer *heap) {
  struct ice_pulse first = heap->at[0], last = heap->at[--heap->count];
  size_t i = 0, child;
  while ((child = 2 * i + 1) < heap->count) {
    if (child + 1 < heap->count && is_before(heap->at[child + 1], heap->at[child])) child++;
    if (!is_before(heap->at[child], last)) break;
    heap->at[i] = heap->at[child];
    i = child;
  }
  heap->at[i] = last;
  return first;
}

/* Returns the index of the first pulse at or after this time. */
static size_t first_from(const struct buffer *sorted, int64_t time) {
  size_t low = 0, high = sorted->count;
  while (low < high) {
    size_t middle = low + (high - low) / 2;
    if (sorted->at[middle].time < time) low = middle + 1;
    else high = middle;
  }
  return low;
}

static void count_through(struct ice_trigger *t, int64_t time) {
  for (size_t end = first_from(&t->sorted, time + 1); t->next_to_count < end; t->next_to_count++) {
    struct ice_pulse pulse = t->sorted.at[t->next_to_count];
    t->last_lit[pulse.sensor] = pulse.time;
  }
}

struct range {
  int32_t first, last;
};

static struct range around(int32_t at, int32_t reach, int32_t size) {
  return (struct range){at > reach ? at - reach : 0, at + reach < size ? at + reach : size - 1};
}

/* Pulses have to be counted through the end of the opener's window, and no further. */
static int count_lit_neighbors(const struct ice_trigger *t, struct ice_pulse opener) {
  int32_t width = t->config.width, levels = t->config.levels, home = opener.sensor / levels;
  struct range rows = around(home / width, NEAR_STRINGS, width);
  struct range columns = around(home % width, NEAR_STRINGS, width);
  struct range depths = around(opener.sensor % levels, NEAR_LEVELS, levels);
  int count = 0;

  for (int32_t row = rows.first; row <= rows.last; row++)
    for (int32_t column = columns.first; column <= columns.last; column++)
      for (int32_t level = depths.first; level <= depths.last; level++)
        count += t->last_lit[(row * width + column) * levels + level] >= opener.time;
  return count;
}

static void emit_if_ended_before(struct ice_trigger *t, int64_t time, struct ice_sink sink) {
  if (!t->has_event || t->event_end >= time) return;

  size_t first = first_from(&t->sorted, t->event_start);
  size_t end = first_from(&t->sorted, t->event_end + 1);
  struct ice_event event = {t->event_start, t->event_end, t->sorted.at + first, end - first};
  sink.emit(sink.context, &event);
  t->has_event = 0;
}

/* The pulses that are kept have to be moved, so this waits until most can go. */
static void discard_before(struct ice_trigger *t, int64_t time) {
  size_t count = first_from(&t->sorted, time);
  if (count <= t->sorted.count / 2) return;

  t->sorted.count -= count;
  t->next_opener -= count;
  t->next_to_count -= count;
  memmove(t->sorted.at, t->sorted.at + count, t->sorted.count * sizeof *t->sorted.at);
}

static void move_cutoff(struct ice_trigger *t, int64_t cutoff, struct ice_sink sink) {
  if (cutoff <= t->cutoff) return;
  t->cutoff = cutoff;
  while (t->held.count > 0 && t->held.at[0].time < cutoff) append(&t->sorted, heap_pop(&t->held));

  int64_t open_since = cutoff - t->config.window_ns;
  for (size_t end = first_from(&t->sorted, open_since); t->next_opener < end; t->next_opener++) {
    struct ice_pulse opener = t->sorted.at[t->next_opener];
    count_through(t, opener.time + t->config.window_ns);
    if (count_lit_neighbors(t, opener) < t->config.min_sensors) continue;

    emit_if_ended_before(t, opener.time, sink);
    if (!t->has_event) t->event_start = opener.time;
    t->event_end = opener.time + t->config.window_ns;
    t->has_event = 1;
  }

  emit_if_ended_before(t, open_since, sink);
  discard_before(t, t->has_event ? t->event_start : open_since);
}

struct ice_trigger *ice_open(struct ice_config config, const struct ice_clock *clocks) {
  struct ice_trigger *t = calloc(1, sizeof *t);
  if (!t) abort();
  t->config = config;
  t->sensor_count = config.width * config.width * config.levels;
  t->clocks = malloc(t->sensor_count * sizeof *clocks);
  t->last_lit = malloc(t->sensor_count * sizeof *t->last_lit);
  if (!t->clocks || !t->last_lit) abort();
  memcpy(t->clocks, clocks, t->sensor_count * sizeof *clocks);
  for (int32_t sensor = 0; sensor < t->sensor_count; sensor++) t->last_lit[sensor] = NEVER_LIT;
  return t;
}

enum ice_status ice_add(struct ice_trigger *t, int32_t sensor, int64_t ticks, int64_t id) {
  if (sensor < 0 || sensor >= t->sensor_count) return ICE_UNKNOWN_SENSOR;
  struct ice_pulse pulse = {ice_clock_correct(&t->clocks[sensor], ticks), id, sensor};
  if (pulse.time == ICE_BEFORE_RUN) return ICE_BAD_TICKS;

  if (pulse.time < t->cutoff) t->dropped++;
  else heap_push(&t->held, pulse);
  if (pulse.time > t->newest) t->newest = pulse.time;
  return ICE_OK;
}

void ice_poll(struct ice_trigger *t, struct ice_sink sink) {
  move_cutoff(t, t->newest - t->config.hold_ns, sink);
}

void ice_flush(struct ice_trigger *t, struct ice_sink sink) { move_cutoff(t, INT64_MAX, sink); }

int64_t ice_dropped(const struct ice_trigger *t) { return t->dropped; }

void ice_close(struct ice_trigger *t) {
  free(t->clocks);
  free(t->last_lit);
  free(t->held.at);
  free(t->sorted.at);
  free(t);
}
