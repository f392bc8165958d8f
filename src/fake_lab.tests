// The two servers of API.md, as fakes for the tests that run main.
import json { Json }
import time
import server/scenarios { FakeResponse, PeerRequest, Peers }

pub data Seen is Json { id: Text, at: Moment, frame: Text, x: F64, y: F64 }
pub data Sampled is Json { at: Moment, x: F64, y: F64, degrees: F64, epoch: Int = 0 }

pub data Measured is Json {
  id: Text,
  parent: Text,
  valid_from: Moment,
  valid_until: Moment? = none,
  x: F64,
  y: F64,
  degrees: F64,
}

pub data Timed is Json { id: Text, valid_from: Moment, valid_until: Moment? = none, ahead_us: Int }

// The one run is "r1". By default its camera turns on a mast, and its base moves on the map.
pub data Records {
  moving: Map<Text, Text> = Map.of_pairs([("camera", "mast"), ("base", "map")]),
  sightings: List<Seen> = [],
  samples: List<(Text, Sampled)> = [],
  mounts: List<(Text, Measured)> = [],
  sighting_clocks: List<(Text, Timed)> = [],
  motion_clocks: List<(Text, Timed)> = [],
  rewrite: Rewrite? = none,
  page_size: Int = 3,
  delay_ms: Int = 0,  // how long a good answer takes
  troubles: List<Trouble> = [],
}

// A change to the text of one route's answers, for what a typed record can't hold.
pub data Rewrite { route: Text, original: Text, replacement: Text }

pub fn Records.rewritten(self, route: Str, original: Str, replacement: Str) -> Records {
  Records { ..self, rewrite: Rewrite { route, original, replacement } }
}

// The calls in its scope get this response in place of their answer.
pub data Trouble { scope: Scope, response: FakeResponse, spares_first_page: Bool = false }

// A try is given 10 s, so this response never arrives.
pub const hang = FakeResponse { delay_ms: 11_000 }

pub type Scope =
  // Every request for motion that touches these times.
  | stretch(start: Moment, end: Moment)
  // Every request for this frame's calibrations.
  | history(frame: Text)
  // Every request for this clock's measurements.
  | clock(frame: Text, stamps: Text)
  // Every call to a server for some time, once it has answered this many.
  | spell(peer: Text, earlier_calls: Size, length: Duration)
  // The one call to this route that comes after this many.
  | one_call(route: Text, earlier_calls: Size)

pub shared type Lab { records: Records = Records {}, pub calls: List<PeerRequest> = [] }

pub fn Lab.new() -> Lab { Lab {} }

pub fn Lab.load(edit self, take records: Records) {
  @records = records
  @calls.clear()
}

pub Lab is Peers {
  fn respond(edit self, request: PeerRequest) -> FakeResponse {
    @calls.push(request)
    for trouble in @records.troubles {
      if trouble.spares_first_page and not request.query.has("cursor") { continue }
      if @is_in(trouble.scope, request) { return trouble.response }
    }

    var response = if request.peer == "log" {
      log_answer(@records, request)
    } else {
      calibration_answer(@records, request)
    }

    if @records.rewrite is some(rewrite) and request.route[1] == rewrite.route {
      response.body = response.body.replace(rewrite.original, rewrite.replacement)
    }

    FakeResponse { ..response, delay_ms: @records.delay_ms }
  }
}

fn Lab.is_in(self, scope: Scope, request: PeerRequest) -> Bool {
  match scope {
    :stretch(start, end) => request.route[1] == "motion"
      and time_in(request, "from") <= end
      and start <= time_in(request, "to")
    :history(frame) => request.route[1] == "mounts" and request.query["frame"] == frame
    :clock(frame, stamps) =>
      request.query.get("stamps") == stamps and request.query["frame"] == frame
    :spell(peer, earlier_calls, length) => request.peer == peer
      and @calls.filter(call => call.peer == peer).get(earlier_calls) is some(first)
      and request.at - first.at <= length
    :one_call(route, earlier_calls) => request.route[1] == route
      and @calls.count(call => call.route[1] == route) == earlier_calls + 1
  }
}

fn time_in(request: PeerRequest, name: Str) -> Moment {
  time.parse(request.query[name]) else panic("from and to are times")
}

fn log_answer(records: Records, request: PeerRequest) -> FakeResponse {
  if request.query["run"] != "r1" { return FakeResponse { status: 404 } }

  match request.route {
    ["GET", "rig"] => FakeResponse {
      body: `{"robot":"rover","moving":` + "{json.encode(records.moving)}}",
    }
    ["GET", "sightings"] => page(records.sightings, records.page_size, request)
    ["GET", "motion"] => {
      (start, end) = (time_in(request, "from"), time_in(request, "to"))
      frame = request.query["frame"]
      samples = records.samples.filter_map(((owner, sample)) => {
        if start <= sample.at <= end and owner == frame { sample } else { none }
      })

      page(samples, records.page_size, request)
    }
    else => panic("the log server has no such route")
  }
}

fn calibration_answer(records: Records, request: PeerRequest) -> FakeResponse {
  expect request.query["robot"] == "rover"
  (frame, size) = (request.query["frame"], records.page_size)
  match (request.route, request.query.get("stamps")) {
    (["GET", "mounts"], none) => page(of_frame(records.mounts, frame), size, request)
    (["GET", "clocks"], some("sightings")) =>
      page(of_frame(records.sighting_clocks, frame), size, request)
    (["GET", "clocks"], some("motion")) =>
      page(of_frame(records.motion_clocks, frame), size, request)
    else => panic("the calibration server has no such route")
  }
}

pub fn of_frame<T: Copy + Owned>(records: [(Text, T)], frame: Str) -> List<T> {
  records.filter_map(((owner, record)) => if owner == frame { record } else { none })
}

// Each page repeats the last item of the one before.
fn page<T: Json>(items: [T], size: Int, request: PeerRequest) -> FakeResponse {
  start = (request.query.get("cursor") else "0").to_int() else panic("the cursor is one of ours")
  next = if start + size < items.size { json.quote("{start + size - 1}") } else { "null" }
  listed = items[start..].first_items(size).map(item => json.encode(item)).join(",")
  FakeResponse { body: "\{\"items\":[{listed}],\"next\":{next}}" }
}
