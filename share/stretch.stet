// A stretch of time, which staff pick visits by. A form shows the message that follows each `where`.

// Until 1972, some zones weren't a whole number of minutes from UTC, so any earlier time will do.
pub type Minute = Moment
  where it == it.round_down(1m) or it.seconds() < start_of_1973, "Give a time to the minute."

const start_of_1973 = 94_694_400

pub data Stretch { from: Minute, to: Minute } where from < to, "To must be later than From."
