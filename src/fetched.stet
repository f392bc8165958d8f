// What a server was asked for, or why that couldn't be had.
pub type Fetched<T> = known(T) | unavailable(why: Text)
