// The two servers of API.md, as fakes for the tests that run main.
import json { Json }
import time
import server/scenarios { FakeResponse, PeerRequest, Peers }

pub data Seen is Json { id: Text, at: Moment, frame: Text, x: F64, y: F64 }
pub data Sampled is Json { at: Moment, x: F64, y: F64, degrees: F64, epoch: Int = 0 }

pub data Measured is Json {
  id: Text,
  parent: Text,
  valid_from: Moment,
  valid_until: Moment? = none,
  x: F64,
  y: F64,
  degrees: F64,
}

// The one run is "r1". Its camera turns on a mast, and its base moves on the map.
pub data Records {
  sightings: List<Seen> = [],
  samples: List<(Text, Sampled)> = [],
  mounts: List<(Text, Measured)> = [],
  rewrite: Rewrite? = none,
}

// A change to the text of one route's answers, for what a typed record can't hold.
pub data Rewrite { route: Text, original: Text, replacement: Text }

pub shared type Lab { records: Records = Records {} }

pub fn Lab.new() -> Lab { Lab {} }

pub fn Lab.load(edit self, take records: Records) { @records = records }

pub Lab is Peers {
  fn respond(edit self, request: PeerRequest) -> FakeResponse {
    var response = if request.peer == "log" {
      log_answer(@records, request)
    } else {
      calibration_answer(@records, request)
    }

    if @records.rewrite is some(rewrite) and request.route[1] == rewrite.route {
      response.body = response.body.replace(rewrite.original, rewrite.replacement)
    }

    response
  }
}

fn log_answer(records: Records, request: PeerRequest) -> FakeResponse {
  if request.query["run"] != "r1" { return FakeResponse { status: 404 } }

  match request.route {
    ["GET", "rig"] => FakeResponse {
      body: `{"robot":"rover","moving":{"camera":"mast","base":"map"}}`,
    }
    ["GET", "sightings"] => page(records.sightings, request)
    ["GET", "motion"] => {
      start = time.parse(request.query["from"]) else panic("from is a time")
      end = time.parse(request.query["to"]) else panic("to is a time")
      page(
        of_frame(records.samples, request.query["frame"]).filter(each => start <= each.at <= end),
        request,
      )
    }
    else => panic("the log server has no such route")
  }
}

fn calibration_answer(records: Records, request: PeerRequest) -> FakeResponse {
  expect request.route == ["GET", "mounts"] and request.query["robot"] == "rover"
  page(of_frame(records.mounts, request.query["frame"]), request)
}

pub fn of_frame<T: Copy + Owned>(records: [(Text, T)], frame: Str) -> List<T> {
  records.filter_map(((owner, record)) => if owner == frame { record } else { none })
}

// Pages are short, and each repeats the last item of the one before.
fn page<T: Json>(items: [T], request: PeerRequest) -> FakeResponse {
  start = (request.query.get("cursor") else "0").to_int() else panic("the cursor is one of ours")
  next = if start + 3 < items.size { json.quote("{start + 2}") } else { "null" }
  listed = items[start..].first_items(3).map(item => json.encode(item)).join(",")
  FakeResponse { body: "\{\"items\":[{listed}],\"next\":{next}}" }
}
