// What an entry sets aside, and why. A form shows the message that follows each `where`.
import ./stretch { Stretch }

// A visit's number counts from 0, so staff know the visit by one more.
pub type Cover = visit(Int) | stretch(Stretch)

pub type Reason = Text
  where not it.is_blank() and it.char_count() <= 100, "Enter a reason of up to 100 characters."
