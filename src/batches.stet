// Asks a server many questions, and gives up on one that stays down.
import tasks
import ./fetched { Fetched }
import ./service { Failure }
import ./stopwatch { Stopwatch }

const calls_at_once = 8

// A server that has been down or busy for this long is given up on. That has to fit in
// README.md's three minutes, as `tries.last_try_start` explains.
const patience = 60s

// Asks several questions at a time, and returns their answers in order. Once they've met nothing
// but an outage for `patience`, the rest fail unasked, or a server that hangs would take its
// timeouts for each of them.
pub fn ask_each<Q, T: Owned>(
  questions: [Q],
  ask: concurrent fn(Q) -> T fails Failure,
) -> List<Fetched<T>> {
  claim result.size == questions.size

  var answers = List<Fetched<T>>(), since_up = Stopwatch()
  while answers.size < questions.size {
    batch = questions[answers.size..].first_items(calls_at_once)
    replies = since_up.time(() => tasks.map(batch, question => reply(() => ask(question))))
    is_down = replies.all(each => each.is_outage)
    for each in take replies { answers.push(each.answer) }

    if not is_down {
      since_up = Stopwatch()
    } else if since_up.elapsed >= patience and answers.last() is some(:unavailable(last_why)) {
      why = "it wasn't asked for, since the server had failed for a minute: {last_why}"
      answers.append(questions[answers.size..].map(_ => Fetched<T>.unavailable(why)))
    }
  }

  answers
}

data Reply<T> { answer: Fetched<T>, is_outage: Bool }

fn reply<T: Owned>(ask: fn() -> T fails Failure) -> Reply<T> {
  value = ask() catch failure {
    return Reply { answer: :unavailable(failure.why), is_outage: failure.is_outage }
  }

  Reply { answer: :known(value), is_outage: false }
}
