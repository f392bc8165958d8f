// Asks a server many questions, and gives up on one that stays down.
import tasks
import ./service { Failure }
import ./stopwatch { Stopwatch }

const calls_at_once = 8

// A server that has been down or busy for this long is given up on. That has to fit in
// README.md's three minutes, as `tries.last_try_start` explains.
const patience = 60s

pub type Answer<T> = got(T) | failed(Failure)

// Asks several questions at a time, and returns their answers in order. Once they've met nothing
// but an outage for `patience`, the rest fail unasked, or a server that hangs would take its
// timeouts for each of them.
pub fn ask_each<Q, T: Owned>(
  questions: [Q],
  ask: concurrent fn(Q) -> T fails Failure,
) -> List<Answer<T>> {
  claim result.size == questions.size

  var answers = List<Answer<T>>(), since_up = Stopwatch()
  while answers.size < questions.size {
    batch = questions[answers.size..].first_items(calls_at_once)
    answers.append(since_up.time(() => tasks.map(batch, question => answer(() => ask(question)))))
    match outage(answers.last_items(batch.size)) {
      none => since_up = Stopwatch()
      some(failure) => if since_up.elapsed >= patience {
        why = "it wasn't asked for, since the server had failed for a minute: {failure.why}"
        unasked = questions[answers.size..]
        answers.append(unasked.map(_ => Answer<T>.failed(Failure { ..failure, why })))
      }
    }
  }

  answers
}

fn answer<T: Owned>(ask: fn() -> T fails Failure) -> Answer<T> {
  :got(ask() catch failure { return :failed(failure) })
}

fn outage<T>(answers: [Answer<T>]) -> Failure? {
  is_total = answers.all(each => each is :failed(failure) and failure.is_outage)
  if is_total and answers.last() is some(:failed(failure)) { failure } else { none }
}
