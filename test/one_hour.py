#!/usr/bin/env python3
# Runs the built program over real sockets, on the hour of hour.py.
import hour

for ms, line in hour.report("hour"):
    hour.check_line(ms, line, base_fault="gap" if hour.is_silent(ms) else None)
