#!/usr/bin/env python3
# Suspends the built program for 70 s while it fetches the sightings, and again during the motion.
# The gate doesn't run this: `stet build && PROGRAM=tmp/main slow/paused_hour.py` does.
import os
import signal
import sys
import tempfile
import threading

sys.path.insert(0, os.path.join(os.path.dirname(__file__), "..", "test"))
import lab

times = range(0, 3_600_000, 1000)
command = [os.environ["PROGRAM"], "hour"]
healthy = lab.run(command, times, capture_output=True, text=True)
assert healthy.returncode == 1 and len(healthy.stdout.splitlines()) == 3600, healthy.stderr

with tempfile.NamedTemporaryFile("r") as pid_file:
    pauses = {"/sightings": threading.Lock(), "/motion": threading.Lock()}
    healthy_answer = lab.answer

    # The first call to each of those routes is answered while the program is stopped.
    def answer(path, query, times):
        if path in pauses and pauses[path].acquire(blocking=False):
            pid_file.seek(0)
            pid = int(pid_file.read())
            os.kill(pid, signal.SIGSTOP)
            threading.Timer(70, os.kill, [pid, signal.SIGCONT]).start()
        return healthy_answer(path, query, times)

    lab.answer = answer
    saving_pid = ["sh", "-c", 'echo $$ > "$0"; exec "$@"', pid_file.name]
    paused = lab.run(saving_pid + command, times, capture_output=True, text=True)

assert all(lock.locked() for lock in pauses.values())
assert (paused.returncode, paused.stderr) == (healthy.returncode, healthy.stderr), paused.stderr
assert paused.stdout == healthy.stdout
