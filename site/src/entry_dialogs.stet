// The dialogs in which visits are set aside.
import widgets/dialog
import ../../share/set_aside { Reason }
import ../../share/stretch { Stretch }
import ../../src/entries
import ./layout { Field }

pub view VisitDialog(survey_id: Text, number: Int, on.close) {
  <dialog.Dialog aria-label="Set aside a visit" on.close={on.close()}>
    <form
      on.submit={
        _ = await Server.entries.add(survey_id, :visit(number), form)
        on.close()
      }
    >
      <h2>"Set aside visit {number + 1}"</h2>
      <ReasonAndButtons on.cancel={on.close()}/>
    </form>
  </dialog.Dialog>
}

pub view StretchDialog(survey_id: Text, suggested: Stretch?, on.close) {
  fn save(stretch: Stretch, reason: Reason) {
    _ = await Server.entries.add(survey_id, :stretch(stretch), reason)
  }

  <dialog.Dialog aria-label="Set aside a stretch of time" on.close={on.close()}>
    // allow(unchecked-edit): it only adds, and suggests the stretch that the list is narrowed to.
    <form
      on.submit={
        await save(form)
        on.close()
      }
    >
      <h2>"Set aside a stretch of time"</h2>
      <p class="muted">
        "It covers the visits that begin at or after From and before To, even those yet to come. Times are in your own time zone."
      </p>
      <Field label="From" name="from" type="datetime-local" value={suggested?.from} required/>
      <Field label="To" name="to" type="datetime-local" value={suggested?.to} required/>
      <ReasonAndButtons on.cancel={on.close()}/>
    </form>
  </dialog.Dialog>
}

view ReasonAndButtons(on.cancel) {
  <Field label="Reason" name="reason" placeholder="Staff trial" required/>
  <footer>
    <button type="button" on.click={on.cancel()}>"Cancel"</button>
    <button class="primary">"Set aside"</button>
  </footer>
}
