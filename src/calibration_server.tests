import ./pose { Pose }

fn mast_history(item: Str) -> List<Mount> {
  var http = web.FakeHttp { replies: [web.reply(200, `{"items":[` + item + "]}")] }
  server = CalibrationServer { api: service.client("https://calibration.example") }
  with Http = edit http { server.history("rover", "mast").listed }
}

test "a measurement is read with its dates" {
  item = `{"id":"m1","parent":"base","x":0.5,"y":-1,"degrees":90,`
    + `"valid_from":"1970-01-01T00:00:01Z","valid_until":"1970-01-01T00:00:02Z"}`
  expect mast_history(item) == [
    Mount {
      id: "m1",
      value: Mounting { parent: "base", pose: Pose { x: 0.5, y: -1.0, heading: 90_000_000 } },
      valid_from: Moment.from_seconds(1),
      valid_until: Moment.from_seconds(2),
    },
  ]
}

test "an undated measurement fails the call" {
  expect mast_history(
    `{"id":"m1","parent":"base","x":0.5,"y":-1,"degrees":90}`
  ) fails service.Failure { .. }
}

fn cam_clock(fields: Str) -> List<Offset> {
  item = `{"id":"c1","valid_from":"1970-01-01T00:00:01Z"` + "{fields}}"
  var http = web.FakeHttp { replies: [web.reply(200, `{"items":[` + item + "]}")] }
  server = CalibrationServer { api: service.client("https://calibration.example") }
  with Http = edit http { server.clock("rover", "cam", :sightings).listed }
}

test "a clock may be any whole number of microseconds ahead, up to a day either way" {
  (written, value) = each<(Text, Duration)>(
    ("0", 0s),
    ("-1", -1us),
    ("40000.0", 40ms),
    ("86400000000", 24h),
    ("-86400000000", -24h),
  )
  expect cam_clock(`,"valid_until":"1970-01-01T00:00:02Z","ahead_us":` + written) == [
    Offset {
      id: "c1",
      value,
      valid_from: Moment.from_seconds(1),
      valid_until: Moment.from_seconds(2),
    },
  ]
}

test "any other ahead_us fails the call" {
  written = each("0.5", "86400000001", "-86400000001", "9223372036854775808", `"5"`, "null", "true")
  expect cam_clock(`,"ahead_us":` + written) fails service.Failure { .. }
  expect cam_clock("") fails service.Failure { .. }
}
