// Times for tests, counted from the start of 1970.
pub fn ms(count: Int) -> Moment { Moment.from_ms(count) }
pub fn second(count: Int) -> Moment { Moment.from_seconds(count) }
