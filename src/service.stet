// What the calls to both servers have in common.
import json { Json }
import tasks
import web
import ./wire { Exact }

const calls_at_once = 8

// A server that sends one of these may do better in a moment.
const busy_statuses: List<u16> = [429, 502, 503, 504]

// `is_outage` says that the server as a whole seems to be the trouble, and not what was asked of
// it.
pub data Failure { why: Text, is_outage: Bool = false }

pub type Answer<T> = got(T) | failed(Failure)

// Every call only reads, so any of them can be tried again.
pub fn client(url: Url) -> web.Client {
  retry = web.Retry { max_attempts: 4, statuses: busy_statuses + [500] }
  web.Client { site: web.site(url), timeout: 10s, retry }
}

pub fn get<T: Json + Owned>(api: web.Client, path: Url) -> T {
  claim if succeeds {
    last web.Client.send returned :response(response) and response.status == 200
  }

  claim if succeeds { json.decode<T> returned _ }

  call = web.Request { decompress: true, allow_close_delimited: true }
  sent = api.send(path, call)
  :response(response) = sent else fail Failure {
    why: sent.describe(),
    is_outage: sent is not :too_large(_, _) | :invalid(_),
  }

  if response.status != 200 {
    is_outage = busy_statuses.has(response.status)
    fail Failure { why: "the server answered with status {response.status}", is_outage }
  }

  json.decode<T>(response.body) catch e { fail Failure { why: "the answer can't be read: {e}" } }
}

data Page<T> { items: List<T>, next: Exact<Text?> = Exact { value: none } }
Page<T: Json> is Json

// Returns the whole list or fails, since a list with a page missing could hide a reset or a newer
// calibration. `path` has a query already.
pub fn get_list<T: Json + Owned>(api: web.Client, path: Url) -> List<T> {
  claim if succeeds { get never failed }
  claim if succeeds {
    any get<Page<T>>(_, _) returned page { page.next.value is none }
  }

  var items = List<T>(), cursors = Set<Text>()
  var page = get<Page<T>>(api, path)
  loop {
    items.append(take page.items)
    cursor = page.next.value else return items
    if cursors.has(cursor) { fail Failure { why: "the server's pages go in a circle" } }

    cursors.add(cursor)
    page = get<Page<T>>(api, "{path}&cursor={cursor}")
  }
}

// Asks several questions at a time, and returns their answers in order. Once a whole batch has met
// an outage, the rest fail unasked, or a server that hangs would take its timeouts for each of
// them.
pub fn ask_each<Q, T: Owned>(
  questions: [Q],
  ask: concurrent fn(Q) -> T fails Failure,
) -> List<Answer<T>> {
  claim result.size == questions.size

  var answers = List<Answer<T>>()
  while answers.size < questions.size {
    unasked = questions[answers.size..]
    if outage(answers.last_items(calls_at_once)) is some(failure) {
      why = "it wasn't asked for, since the last {calls_at_once} calls failed: {failure.why}"
      answers.append(unasked.map(_ => Answer<T>.failed(Failure { ..failure, why })))
    } else {
      batch = unasked.first_items(calls_at_once)
      answers.append(tasks.map(batch, question => answer(() => ask(question))))
    }
  }

  answers
}

fn answer<T: Owned>(ask: fn() -> T fails Failure) -> Answer<T> {
  :got(ask() catch failure { return :failed(failure) })
}

fn outage<T>(answers: [Answer<T>]) -> Failure? {
  is_total = answers.all(each => each is :failed(failure) and failure.is_outage)
  if is_total and answers.last() is some(:failed(failure)) { failure } else { none }
}
