// Reads JSON, and lists of it that come in pages, from either server.
import json { Json }
import web
import ./tries
import ./wire { Exact }

// `is_outage` says that the server as a whole seems to be the trouble, and not what was asked of
// it.
pub data Failure { why: Text, is_outage: Bool = false }

// `tries.send` has the time limits.
pub fn client(url: Url) -> web.Client { web.Client { site: web.site(url), timeout: forever } }

pub fn get<T: Json + Owned>(api: web.Client, path: Url) -> T {
  claim if succeeds {
    last web.Client.send returned :response(response) and response.status == 200
  }

  claim if succeeds { json.decode<T> returned _ }

  sent = tries.send(api, path)
  is_outage = tries.shows_outage(sent)
  :response(response) = sent else fail Failure { why: sent.describe(), is_outage }
  if response.status != 200 {
    fail Failure { why: "the server answered with status {response.status}", is_outage }
  }

  json.decode<T>(response.body) catch e { fail Failure { why: "the answer can't be read: {e}" } }
}

data Page<T> { items: List<T>, next: Exact<Text?> = Exact { value: none } }
Page<T: Json> is Json

// Returns the whole list or fails, since a list with a page missing could hide a reset or a newer
// calibration. `path` has a query already.
pub fn get_list<T: Json + Owned>(api: web.Client, path: Url) -> List<T> {
  claim if succeeds { get never failed }
  claim if succeeds {
    any get<Page<T>>(_, _) returned page { page.next.value is none }
  }

  var items = List<T>(), cursors = Set<Text>()
  var page = get<Page<T>>(api, path)
  loop {
    items.append(take page.items)
    cursor = page.next.value else return items
    if cursors.has(cursor) { fail Failure { why: "the server's pages go in a circle" } }

    cursors.add(cursor)

    // The server has just given a page, so it isn't down as a whole.
    page = get<Page<T>>(api, "{path}&cursor={cursor}") catch failure {
      fail Failure { ..failure, is_outage: false }
    }
  }
}
