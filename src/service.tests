import sim

fn numbers(edit http: web.FakeHttp) -> List<Int> {
  api = client("https://lab.example")
  with Http = edit http { get_list<Int>(api, "/numbers?run=r") }
}

test "a list is read to its last page, past an empty one and a failed try" {
  var http = web.FakeHttp {
    replies: [
      web.reply(200, `{"items":[1,2],"next":"a&b"}`),
      web.reply(each(500, 503)),
      web.reply(200, `{"items":[],"next":"c"}`),
      web.reply(200, `{"items":[3],"next":null}`),
    ],
  }

  expect numbers(edit http) == [1, 2, 3]
  expect http.sent[1].url == "https://lab.example/numbers?run=r&cursor=a%26b"
}

test "a list with a bad page isn't returned in part" {
  bad = each(web.reply(404), web.reply(200, "\{}"), web.reply(200, `{"items":[2],"next":"a"}`))
  var http = web.FakeHttp { replies: [web.reply(200, `{"items":[1],"next":"a"}`), bad] }
  expect numbers(edit http) fails Failure { is_outage: false, .. }
}

test "a list that's marked as partial isn't taken for the whole" {
  var http = web.FakeHttp { replies: [web.reply(206, `{"items":[1]}`)] }
  expect numbers(edit http) fails Failure { is_outage: false, .. }
}

test "an answer that another try can't mend causes no wait" {
  sim.set_max_delay(0ms)
  answer = each<web.SendResult>(
    web.reply(404),
    web.reply(200, "<html>"),
    web.reply(503, "", [("x-should-retry", "false")]),
    :truncated(404, :ended_early),
    :not_sent(:denied),
  )
  var http = web.FakeHttp { replies: [answer] }
  start = Clock.monotonic()
  expect numbers(edit http) fails Failure { .. }
  expect http.sent.size == 1 and Clock.monotonic() == start
}

test "status 500 is tried four times within a second, and isn't an outage" {
  var http = web.FakeHttp { replies: List.filled(9, web.reply(500)) }
  start = Clock.monotonic()
  expect numbers(edit http) fails Failure { is_outage: false, .. }
  expect http.sent.size == 4 and Clock.monotonic() - start < 1s
}
