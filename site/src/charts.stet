// The small drawings that the results are made of.
import locale
import messages

// A dash stands for a share of nobody. Rounding never turns "a few" into none, or "most" into all.
pub fn percent(fraction: F64?) -> Text {
  known = fraction else return "–"
  if 0.0 < known < 0.005 { return "<1%" }
  if 0.995 <= known < 1.0 { return ">99%" }
  locale.percent(known)
}

pub fn share(part: Int, whole: Int) -> F64? {
  if whole > 0 { F64(part) / F64(whole) } else { none }
}

// A bar across the page, which is full when `fraction` is `full`.
pub view Bar(fraction: F64?, full: F64 = 1.0, ...span) {
  <span class="bar" ...>
    <span class="bar-track"><span style.width="{percent_filled(fraction, full)}%"></span></span>
    <b>{percent(fraction)}</b>
  </span>
}

// One bar of a chart that's a `<ol class="column-chart">`.
pub view ChartColumn(label: Str, detail: Str, fraction: F64?, full: F64 = 1.0, ...li) {
  <li ...>
    <div>
      <span style.height="{percent_filled(fraction, full)}%"><b>{percent(fraction)}</b></span>
    </div>
    <strong>{label}</strong>
    <small>{detail}</small>
  </li>
}

// How much of a bar is drawn, or how strongly a cell is shaded, from 0 to 100.
pub fn percent_filled(fraction: F64?, full: F64) -> Int {
  (100.0 * (fraction else 0.0) / full).round().to_int_clamped(0, 100)
}

// Positions count from 0, and there are at most twelve.
pub table ordinal(position: Int) -> Text {
  0    => "1st"
  1    => "2nd"
  2    => "3rd"
  else => "{position + 1}th"
}

test "a share isn't rounded to none or all unless it is" {
  with Intl = messages.English {} {
    shown = [0, 1, 5, 994, 999, 1_000].map(part => percent(share(part, 1_000)))
    expect shown == ["0%", "<1%", "1%", "99%", ">99%", "100%"]
  }
}
