// Tries one call until it's answered or there's no use in trying again. This keeps README.md's
// promises about a short outage and about one busy answer, and src/batches.stet keeps those about
// giving up on a server. Every time limit here goes by a Stopwatch, so a pause doesn't count.
import backoff { Backoff }
import web
import ./stopwatch { Stopwatch }

const usual_tries = 4
const try_timeout = 10s

// Every try begins before a call has taken this long, and has its full time. A server may fail
// during one batch and be given up on after another, so two such calls and `batches.patience` have
// to fit in README.md's three minutes.
const last_try_start = 50s

// A server that's down or busy for this long costs no answer.
const longest_blip = 5s

// A blip can spoil the end of one try and the start of another. If a call is still failing after
// all of that, the trouble was more than a blip.
const longest_setback_by_blip = try_timeout + longest_blip + try_timeout

// A server that sends one of these may do better in a moment.
const busy_statuses: List<u16> = [429, 502, 503, 504]

const request = web.Request { decompress: true, allow_close_delimited: true }

// Every call only reads, so any of them can be tried again. The client's own retries won't do,
// since their time limit cuts the last try short, and counts a pause.
pub fn send(api: web.Client, path: Url) -> web.SendResult {
  claim last web.Client.send returned sent
    and if sent is :canceled(_) {
      result is :timed_out | :truncated(_, :timed_out)
    } else {
      identical(result, sent)
    }

  // Each new call adds to the ration of retries. Only a retry can be refused.
  _ = count_toward_ration(api, is_retry: false)

  var watch = Stopwatch()
  var sent = try_once(api, path, edit watch)
  retry_with_backoff(api, path, edit sent, edit watch)
  outlast_blip(api, path, edit sent, edit watch)
  sent
}

// Makes the rest of the usual tries. One busy answer costs nothing, whatever its Retry-After: a
// wait that's too long to obey here is left to `outlast_blip`, which cuts it short.
fn retry_with_backoff(
  api: web.Client,
  path: Url,
  edit sent: web.SendResult,
  edit watch: Stopwatch,
) {
  var delays = Backoff()
  for _ in 1..usual_tries {
    if not is_worth_retrying(sent) { return }

    wait = max(delays.next_delay(), web.retry_wait(sent))
    if watch.elapsed + wait >= last_try_start { return }
    if is_rationed(sent) and not count_toward_ration(api, is_retry: true) { return }
    if not watch.sleep(wait) { return }

    sent = try_once(api, path, edit watch)
  }
}

// The usual tries can be over in a moment. So that a blip costs nothing, this goes on until a try
// that began too late to have met the same one.
fn outlast_blip(api: web.Client, path: Url, edit sent: web.SendResult, edit watch: Stopwatch) {
  blip_end = watch.elapsed + longest_blip
  while could_be_blip(sent) and watch.elapsed <= longest_setback_by_blip {
    if not watch.sleep(min(max(web.retry_wait(sent), 1s), longest_blip)) { return }

    is_past_blip = watch.elapsed > blip_end
    sent = try_once(api, path, edit watch)
    if is_past_blip { return }
  }
}

fn try_once(api: web.Client, path: Url, edit watch: Stopwatch) -> web.SendResult {
  sent = watch.time(try_timeout, () => api.send(path, request))

  // Only the stopwatch cancels a call.
  :canceled(status) = sent else return sent
  if status is some(code) { :truncated(code, :timed_out) } else { :timed_out }
}

// The server is down or busy.
pub fn shows_outage(sent: web.SendResult) -> Bool {
  match sent {
    :response(response) => busy_statuses.has(response.status)
    :too_large(_, _) | :invalid(_) => false
    else => true
  }
}

// It's an outage that may end by itself. Waiting doesn't help a bad certificate, say, or a server
// that sends `x-should-retry: false`.
fn could_be_blip(sent: web.SendResult) -> Bool {
  if sent is :not_sent(cause) { return not cause.is_lasting() }
  shows_outage(sent) and web.verdict(request, sent) is :retry(_) | :busy(_)
}

// Besides a blip, that's a 500, or any other status that asks for a wait, such as a 507.
fn is_worth_retrying(sent: web.SendResult) -> Bool {
  could_be_blip(sent) or match web.verdict(request, sent) {
    :busy(_) => true
    :retry(_) => sent.status() == 500
    else => false
  }
}

// Retries can keep an overloaded server down, so they're rationed as `web.Retry`'s are. That
// doesn't go for a server that wasn't reached, or that said when to come back.
fn is_rationed(sent: web.SendResult) -> Bool {
  sent is not :not_sent(_) and web.retry_wait(sent) <= 0s
}

// Returns false if the ration has no room for the retry.
fn count_toward_ration(api: web.Client, is_retry: Bool) -> Bool {
  api.site.address_of("/") is some(site) and web.Http.count_try(site, is_retry)
}
