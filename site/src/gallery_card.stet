// How to put a survey in front of visitors.
import browser
import icons { Icon }
import widgets/toasts
import ../../src/surveys { ShownSurvey }

pub view GalleryCard(survey: ShownSurvey) {
  fn copy_link() {
    if await Clipboard.write("{window.location.origin}/gallery/{survey.id}") {
      toasts.show("Link copied", kind: :success)
    } else {
      toasts.show("It couldn't be copied. Open the page, and copy its address.", kind: :warning)
    }
  }

  <div class="card stack">
    <h2>"In the gallery"</h2>
    <p class="muted">
      if survey.stage is :open {
        "Open the gallery page on a tablet, or send its link to visitors' phones. Anyone who has the link can answer."
      } else {
        "The gallery page takes answers while this survey is open. A preview is never counted."
      }
    </p>
    <div class="row">
      if survey.stage is :open {
        <a class="button" href="/gallery/{survey.id}"><Icon name={icons.tablet}/>"Gallery page"</a>
        <button on.click={await copy_link()}><Icon name={icons.link}/>"Copy link"</button>
      }
      <a class="button" href="/preview/{survey.id}"><Icon name={icons.eye}/>"Preview"</a>
    </div>
  </div>
}
