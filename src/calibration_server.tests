import ./pose { Pose }

fn mast_history(item: Str) -> List<Mount> {
  var http = web.FakeHttp { replies: [web.reply(200, `{"items":[` + item + "]}")] }
  server = CalibrationServer { api: service.client("https://calibration.example") }
  with Http = edit http { server.history("rover", "mast") }
}

test "a measurement is read with its dates" {
  item = `{"id":"m1","parent":"base","x":0.5,"y":-1,"degrees":90,`
    + `"valid_from":"1970-01-01T00:00:01Z","valid_until":"1970-01-01T00:00:02Z"}`
  expect mast_history(item) == [
    Mount {
      id: "m1",
      value: Mounting { parent: "base", pose: Pose { x: 0.5, y: -1.0, heading: 90_000_000 } },
      valid_from: Moment.from_seconds(1),
      valid_until: Moment.from_seconds(2),
    },
  ]
}

test "an undated measurement fails the call" {
  expect mast_history(
    `{"id":"m1","parent":"base","x":0.5,"y":-1,"degrees":90}`
  ) fails service.Failure { .. }
}
