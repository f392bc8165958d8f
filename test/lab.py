"""A made-up robot, and one loopback server that plays both of API.md's.

`python3 test/lab.py PROGRAM` runs the program on a few of the robot's sightings.
"""
import cmath
import datetime
import http.server
import json
import math
import os
import subprocess
import sys
import threading
import urllib.parse

# Times are whole milliseconds since START.
START = datetime.datetime(2027, 1, 5, 10, tzinfo=datetime.timezone.utc)
MILLISECOND = datetime.timedelta(milliseconds=1)
SAMPLE_PERIOD = 10
RESET = 20_000
SILENCE = range(30_010, 32_000)
REMOUNT = 40_000
PAGE_SIZE = 2000

# Every sighting is of this cup, so every placed one has to land on it.
CUP = complex(3, 4)


def stamp(ms):
    return (START + ms * MILLISECOND).isoformat()


def milliseconds(text):
    return (datetime.datetime.fromisoformat(text.replace("Z", "+00:00")) - START) // MILLISECOND


# A pose is a position and an angle. The base drives in circles while the camera spins backward.
def base(ms):
    return cmath.rect(8, ms / 10_000), ms / 10_000 + math.pi / 2


def mast(ms):
    return (0.5, 0) if ms < REMOUNT else (0.4 + 0.1j, 0.05)


def camera(ms):
    return 0.02, -ms / 500


def fields(pose):
    position, angle = pose
    return {"x": position.real, "y": position.imag, "degrees": math.degrees(angle) % 360 - 360}


# In the run "skewed", the camera's sightings clock gains a millisecond each second, and its motion
# clock is a day behind. The base's is 3 s ahead. Both that and the first are measured each second.
def sighting_lead(ms):
    return 40 + ms // 1000


MOTION_LEADS = {"camera": -86_400_000, "base": 3000}


def clock(frame, stamps, end):
    seconds = range(-1000, end + 1000, 1000)
    if stamps == "sightings":
        dates = [(ms, ms + sighting_lead(ms), sighting_lead(ms)) for ms in seconds]
    else:
        dates = [(ms, ms, MOTION_LEADS[frame]) for ms in (seconds if frame == "base" else [0])]
    return [{"id": f"c{ms // 1000}", "valid_from": stamp(start), "ahead_us": lead * 1000} for ms, start, lead in dates]


def sighting(number, ms, lead):
    point = CUP
    for position, angle in base(ms), mast(ms), camera(ms):
        point = (point - position) * cmath.rect(1, -angle)
    return {"id": f"s{number}", "at": stamp(ms + lead), "frame": "camera", "x": point.real, "y": point.imag}


def samples(frame, start, end, lead):
    start, end = start - lead, end - lead
    times = range(start + -start % SAMPLE_PERIOD, end + 1, SAMPLE_PERIOD)
    if frame == "camera":
        return [{"at": stamp(ms + lead), **fields(camera(ms)), "epoch": 0} for ms in times]
    return [{"at": stamp(ms + lead), **fields(base(ms)), "epoch": int(ms >= RESET)} for ms in times if ms not in SILENCE]


def answer(path, query, times):
    is_skewed = query.get("run") == "skewed"
    if path == "/rig":
        return {"robot": "skewed" if is_skewed else "rover", "moving": {"camera": "mast", "base": "map"}}
    if path == "/clocks":
        return {"items": clock(query["frame"], query["stamps"], max(times)) if query["robot"] == "skewed" else []}
    if path == "/mounts":
        dates = [("m1", 0), ("m2", REMOUNT)] if query["frame"] == "mast" else []
        return {"items": [{"id": id, "parent": "base", "valid_from": stamp(ms), **fields(mast(ms))} for id, ms in dates]}
    if path == "/motion":
        lead = MOTION_LEADS[query["frame"]] if is_skewed else 0
        return {"items": samples(query["frame"], milliseconds(query["from"]), milliseconds(query["to"]), lead)}
    first = int(query.get("cursor", 0))
    end = min(first + PAGE_SIZE, len(times))
    items = [sighting(i, times[i], sighting_lead(times[i]) if is_skewed else 0) for i in range(first, end)]
    return {"items": items, "next": str(end) if end < len(times) else None}


def run(command, times, **options):
    """Runs the command against a lab whose robot saw the cup at these times."""

    class Handler(http.server.BaseHTTPRequestHandler):
        protocol_version = "HTTP/1.1"
        disable_nagle_algorithm = True

        def do_GET(self):
            url = urllib.parse.urlsplit(self.path)
            body = json.dumps(answer(url.path, dict(urllib.parse.parse_qsl(url.query)), times)).encode()
            self.send_response(200)
            self.send_header("Content-Length", str(len(body)))
            self.end_headers()
            self.wfile.write(body)

        def log_message(self, *_):
            pass

    class Server(http.server.ThreadingHTTPServer):
        request_queue_size = 32

    with Server(("127.0.0.1", 0), Handler) as server:
        threading.Thread(target=server.serve_forever, daemon=True).start()
        url = f"http://127.0.0.1:{server.server_port}"
        try:
            return subprocess.run(command, env={**os.environ, "LOG_URL": url, "CALIBRATION_URL": url}, **options)
        finally:
            server.shutdown()


if __name__ == "__main__":
    sys.exit(run([sys.argv[1], "demo"], [1005, 19_995, 31_000, 45_005, -5]).returncode)
