# Flashes in the Ice

Replaces the event builder of an older C detector trigger, and compares the two on simulated pulses.
