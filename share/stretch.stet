// A stretch of time, which staff pick visits by. A form shows the message that follows each
// `where`.

// Until 1972, some zones weren't a whole number of minutes from UTC, so any earlier time will do.
pub type Minute = Moment
  where it == it.round_down(1m) or it.seconds() < start_of_1973, "Give a time to the minute."

const start_of_1973 = 94_694_400

pub data Stretch { from: Minute, to: Minute } where from < to, "To must be later than From."

pub fn Stretch.has(self, moment: Moment) -> Bool { @from <= moment < @to }

// The same times, in stretches that don't overlap.
pub fn without_overlaps(stretches: [Stretch]) -> List<Stretch> {
  claim every moment: Moment {
    result.any(it => it.has(moment)) == stretches.any(it => it.has(moment))
  }

  in_order = stretches.sorted_by(it => it.from)
  var apart = List<Stretch>()
  for done, stretch in in_order {
    invariant every moment: Moment {
      apart.any(it => it.has(moment)) == in_order[..done].any(it => it.has(moment))
    }

    invariant if apart.last() is some(last) { done > 0 and last.from <= in_order[done - 1].from }

    if apart.last() is some(last) and stretch.from <= last.to {
      apart[apart.size - 1] = Stretch { from: last.from, to: max(last.to, stretch.to) }
    } else {
      apart.push(stretch)
    }
  }

  apart
}

test "each time that any stretch had is in exactly one afterwards" (spans: List<(u8, u8)>) {
  midnight = Moment.epoch()
  stretches = spans.map(((start, length)) => Stretch {
    from: midnight + 1m * start,
    to: midnight + 1m * (Int(start) + length % 32 + 1),
  })

  apart = without_overlaps(stretches)
  for moment in List.filled_by(300, index => midnight + 1m * index) {
    expect apart.count(it => it.has(moment)) == Int(stretches.any(it => it.has(moment)))
  }
}
