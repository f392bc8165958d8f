fn doubled_except_21_to_40(number: Int, is_outage: Bool) -> Int {
  if not (20 < number <= 40) { return number * 2 }

  _ = tasks.sleep(30s)
  fail Failure { why: "no", is_outage }
}

test "questions that fail by themselves don't stop the rest" {
  answers = ask_each(List.filled_by(50, i => i), number => doubled_except_21_to_40(number, false))
  expect answers[20] == :known(40) and answers[21] is :unavailable(_) and answers[49] == :known(98)
}

test "after a minute of outages, the rest fail unasked" {
  answers = ask_each(List.filled_by(50, i => i), number => doubled_except_21_to_40(number, true))
  expect answers[20] == :known(40) and answers[21..].all(each => each is :unavailable(_))
}

type Fate = answered | refused | outage
type Streak = Int where 1 <= it <= 40

fn meet(number: Int, fate: Fate) -> Int {
  if fate is :answered { return number }

  _ = tasks.sleep(25s)
  fail Failure { why: "no {number}", is_outage: fate is :outage }
}

test "each question has its own answer, or says that it wasn't asked" (
  streaks: List<(Fate, Streak)>,
) {
  fates = streaks.flat_map(((fate, count)) => List.filled(count, fate))
  answers = ask_each(List.filled_by(fates.size, i => i), i => meet(i, fates[i]))

  // It takes three batches of failures to fill a minute.
  var is_given_up = false
  for i, fate in fates {
    if i >= 24 and i % 8 == 0 and fates[i - 24..i].all(each => each is :outage) {
      is_given_up = true
    }

    if is_given_up {
      expect answers[i] is :unavailable(why) and why.starts_with("it wasn't asked for")
    } else if fate is :answered {
      expect answers[i] == :known(i)
    } else {
      expect answers[i] is :unavailable(why) and why == "no {i}"
    }
  }
}
