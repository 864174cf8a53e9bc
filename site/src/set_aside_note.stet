// What the results say while some visits are left out of them.
import icons { Icon }

pub fn set_aside_text(count: Int) -> Text { "{count.with_noun("visit", "visits")} set aside" }

pub view SetAsideNote(survey_id: Text, count: Int) {
  if count > 0 {
    <p class="row set-aside">
      <Icon name={icons.archive}/>
      <a href="/surveys/{survey_id}/visits">{set_aside_text(count)}</a>
    </p>
  }
}

// A bare 0 would suggest that nobody has come.
pub fn visits_so_far(counted: Int, set_aside: Int) -> Text {
  if counted == 0 and set_aside > 0 { return "Those set aside don't count." }
  "There have been {counted}."
}
