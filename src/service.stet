// What the calls to both servers have in common. Every time limit here goes by a Stopwatch.
import backoff { Backoff }
import json { Json }
import web
import ./stopwatch { Stopwatch }
import ./wire { Exact }

const usual_tries = 4
const try_timeout = 10s

// A server that's down or busy for this long costs no answer.
const longest_blip = 5s

// Every try begins before a call has taken this long, and has its full time. A server may fail
// during one batch and be given up on after another, so two such calls and `patience` have to fit
// in README.md's three minutes.
const last_try_start = 50s

// A server that sends one of these may do better in a moment.
const busy_statuses: List<u16> = [429, 502, 503, 504]

// `is_outage` says that the server as a whole seems to be the trouble, and not what was asked of
// it.
pub data Failure { why: Text, is_outage: Bool = false }

pub fn client(url: Url) -> web.Client { web.Client { site: web.site(url), timeout: forever } }

// Every call only reads, so any of them can be tried again. The client's own retries won't do,
// since their time limit cuts the last try short, and counts a pause.
fn send(api: web.Client, path: Url) -> web.SendResult {
  claim last web.Client.send returned sent
    and if sent is :canceled(_) {
      result is :timed_out | :truncated(_, :timed_out)
    } else {
      identical(result, sent)
    }

  call = web.Request { decompress: true, allow_close_delimited: true }
  _ = count_try(api, is_retry: false)
  var watch = Stopwatch(), retries = Backoff()
  var sent = try_once(api, path, call, edit watch)
  for _ in 1..usual_tries {
    if not may_do_better(call, sent) { return sent }

    wait = max(retries.next_delay(), web.retry_wait(sent))
    if watch.elapsed + wait >= last_try_start or not may_retry(api, sent) { break }
    if not watch.sleep(wait) { return sent }

    sent = try_once(api, path, call, edit watch)
  }

  // Those tries can be over in a moment. If they found an outage, this goes on until a try that
  // began too late to have met the same blip.
  var tried_at = 0s
  blip_end = watch.elapsed + longest_blip

  // Slow tries, such as those that hang, have outlasted a blip by themselves.
  while may_pass(call, sent)
      and tried_at <= blip_end
      and watch.elapsed <= try_timeout + longest_blip + try_timeout {
    if not watch.sleep(min(max(web.retry_wait(sent), 1s), longest_blip)) { break }

    tried_at = watch.elapsed
    sent = try_once(api, path, call, edit watch)
  }

  sent
}

fn try_once(
  api: web.Client,
  path: Url,
  call: web.Request,
  edit watch: Stopwatch,
) -> web.SendResult {
  sent = watch.time(try_timeout, () => api.send(path, call))

  // Only the stopwatch cancels a call.
  :canceled(status) = sent else return sent
  if status is some(code) { :truncated(code, :timed_out) } else { :timed_out }
}

fn shows_outage(sent: web.SendResult) -> Bool {
  match sent {
    :response(response) => busy_statuses.has(response.status)
    :too_large(_, _) | :invalid(_) => false
    else => true
  }
}

// Waiting doesn't help a bad certificate, say, or a server that says not to try again.
fn may_pass(call: web.Request, sent: web.SendResult) -> Bool {
  if sent is :not_sent(cause) { return not cause.is_lasting() }
  shows_outage(sent) and web.verdict(call, sent) is :retry(_) | :busy(_)
}

// Besides an outage, that's a 500, or any other status that asks for a wait, such as a 507.
fn may_do_better(call: web.Request, sent: web.SendResult) -> Bool {
  may_pass(call, sent) or match web.verdict(call, sent) {
    :busy(_) => true
    :retry(_) => sent.status() == 500
    else => false
  }
}

// Retries can keep an overloaded server down, so they're rationed as `web.Retry`'s are. That
// doesn't go for a server that wasn't reached, or that said when to come back.
fn may_retry(api: web.Client, sent: web.SendResult) -> Bool {
  sent is :not_sent(_) or web.retry_wait(sent) > 0s or count_try(api, is_retry: true)
}

fn count_try(api: web.Client, is_retry: Bool) -> Bool {
  api.site.address_of("/") is some(site) and web.Http.count_try(site, is_retry)
}

pub fn get<T: Json + Owned>(api: web.Client, path: Url) -> T {
  claim if succeeds {
    last web.Client.send returned :response(response) and response.status == 200
  }

  claim if succeeds { json.decode<T> returned _ }

  sent = send(api, path)
  is_outage = shows_outage(sent)
  :response(response) = sent else fail Failure { why: sent.describe(), is_outage }
  if response.status != 200 {
    fail Failure { why: "the server answered with status {response.status}", is_outage }
  }

  json.decode<T>(response.body) catch e { fail Failure { why: "the answer can't be read: {e}" } }
}

data Page<T> { items: List<T>, next: Exact<Text?> = Exact { value: none } }
Page<T: Json> is Json

// Returns the whole list or fails, since a list with a page missing could hide a reset or a newer
// calibration. `path` has a query already.
pub fn get_list<T: Json + Owned>(api: web.Client, path: Url) -> List<T> {
  claim if succeeds { get never failed }
  claim if succeeds {
    any get<Page<T>>(_, _) returned page { page.next.value is none }
  }

  var items = List<T>(), cursors = Set<Text>()
  var page = get<Page<T>>(api, path)
  loop {
    items.append(take page.items)
    cursor = page.next.value else return items
    if cursors.has(cursor) { fail Failure { why: "the server's pages go in a circle" } }

    cursors.add(cursor)

    // The server has just given a page, so it isn't down as a whole.
    page = get<Page<T>>(api, "{path}&cursor={cursor}") catch failure {
      fail Failure { ..failure, is_outage: false }
    }
  }
}
