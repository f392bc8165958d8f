import sim

fn numbers(edit http: web.FakeHttp) -> List<Int> {
  api = client("https://lab.example")
  with Http = edit http { get_list<Int>(api, "/numbers?run=r") }
}

test "a list is read to its last page, past an empty one and a failed try" {
  var http = web.FakeHttp {
    replies: [
      web.reply(200, `{"items":[1,2],"next":"a&b"}`),
      web.reply(each(500, 503)),
      web.reply(200, `{"items":[],"next":"c"}`),
      web.reply(200, `{"items":[3],"next":null}`),
    ],
  }

  expect numbers(edit http) == [1, 2, 3]
  expect http.sent[1].url == "https://lab.example/numbers?run=r&cursor=a%26b"
}

test "a list with a bad page isn't returned in part" {
  bad = each(web.reply(404), web.reply(200, "\{}"), web.reply(200, `{"items":[2],"next":"a"}`))
  var http = web.FakeHttp { replies: [web.reply(200, `{"items":[1],"next":"a"}`), bad] }
  expect numbers(edit http) fails Failure { is_outage: false, .. }
}

test "a list that's marked as partial isn't taken for the whole" {
  var http = web.FakeHttp { replies: [web.reply(206, `{"items":[1]}`)] }
  expect numbers(edit http) fails Failure { is_outage: false, .. }
}

test "an answer that another try can't mend causes no wait" {
  sim.set_max_delay(0ms)
  answer = each<web.SendResult>(
    web.reply(404),
    web.reply(200, "<html>"),
    web.reply(503, "", [("x-should-retry", "false")]),
    :truncated(404, :ended_early),
    :not_sent(:denied),
  )
  var http = web.FakeHttp { replies: [answer] }
  start = Clock.monotonic()
  expect numbers(edit http) fails Failure { .. }
  expect http.sent.size == 1 and Clock.monotonic() == start
}

test "status 500 is tried four times within a second, and isn't an outage" {
  var http = web.FakeHttp { replies: List.filled(9, web.reply(500)) }
  start = Clock.monotonic()
  expect numbers(edit http) fails Failure { is_outage: false, .. }
  expect http.sent.size == 4 and Clock.monotonic() - start < 1s
}

fn doubled_up_to_20(number: Int, is_outage: Bool) -> Int {
  if not (20 < number <= 40) { return number * 2 }

  _ = tasks.sleep(30s)
  fail Failure { why: "no", is_outage }
}

test "questions that fail by themselves don't stop the rest" {
  answers = ask_each(List.filled_by(50, i => i), number => doubled_up_to_20(number, false))
  expect answers[20] == :got(40) and answers[21] is :failed(_) and answers[49] == :got(98)
}

test "after a minute of outages, the rest fail unasked" {
  answers = ask_each(List.filled_by(50, i => i), number => doubled_up_to_20(number, true))
  expect answers[20] == :got(40) and answers[21..].all(each => each is :failed(_))
}

type Fate = answered | refused | outage
type Streak = Int where 1 <= it <= 40

fn meet(number: Int, fate: Fate) -> Int {
  if fate is :answered { return number }

  _ = tasks.sleep(25s)
  fail Failure { why: "no {number}", is_outage: fate is :outage }
}

test "each question has its own answer, or says that it wasn't asked" (
  streaks: List<(Fate, Streak)>,
) {
  fates = streaks.flat_map(((fate, count)) => List.filled(count, fate))
  answers = ask_each(List.filled_by(fates.size, i => i), i => meet(i, fates[i]))

  // It takes three batches of failures to fill a minute.
  var is_given_up = false
  for i, fate in fates {
    if i >= 24 and i % 8 == 0 and fates[i - 24..i].all(each => each is :outage) {
      is_given_up = true
    }

    if is_given_up {
      expect answers[i] is :failed(failure) and failure.why.starts_with("it wasn't asked for")
    } else if fate is :answered {
      expect answers[i] == :got(i)
    } else {
      expect answers[i] is :failed(failure) and failure.why == "no {i}"
    }
  }
}
