// The open page in the gallery. A visit's ticket is only ever in this view's vars, and never in the
// address or in storage, so a page that's loaded afresh can't return to someone's visit.
import notices
import widgets/dialog
import ../../share/wording { Answer }
import ../../src/account
import ../../src/gallery { Turn }
import ./kiosk_parts { Asking, Placard, Progress, Wall, WelcomePlacard }

type Scene = welcome | asking(Turn) | thanks | timed_out

const warning_seconds = 15
const farewell_time = 8s
const slow_reply = 2s

// Typing tells the server that the visitor is still there, but no more often than this.
const typing_interval = 5s

fn seconds_until(deadline: Moment) -> Int { (deadline - Clock.now()).ms().ceil_div(1_000) }

// What became of a press only concerns whoever made it. Trouble that's still going on stays up.
fn dismiss_past_notices() {
  for notice in notices.all {
    if notice.kind is not :waiting | :out_of_date and not notice.is_page_out_of_date {
      notice.choose(:dismiss)
    }
  }
}

view KioskScreen(id: Text) at "/gallery/{id}" {
  // The device is shared, so no handler or task here may save anything on it.
  claim never uses Storage

  live welcome = await Server.gallery.welcome(id)
  live is_signed_in = await Server.account.is_signed_in()
  var scene = Scene.welcome
  var deadline = Clock.now()
  var seconds_left = 0

  // Whether a call may have been saved unheard. Pressing again then gets that call's old reply.
  var is_in_doubt = false

  task live { await Server.follow_changes() }

  // This goes by the clock, so that a device that has been asleep clears itself as it wakes.
  task count_down {
    run while @scene is :asking(_)

    while Clock.now() < @deadline {
      @seconds_left = seconds_until(@deadline)
      await sleep(250ms)
    }

    @scene = :timed_out
  }

  task return_to_welcome {
    run while @scene is :thanks | :timed_out

    await sleep(farewell_time)
    @scene = :welcome
  }

  task clear_notices_with_the_screen {
    restart on @scene

    dismiss_past_notices()
  }

  // One may come after its visitor has gone, or for someone who couldn't begin.
  task clear_notices_between_visits {
    run while @scene is not :asking(_)
    restart on notices.all

    await sleep(farewell_time)
    dismiss_past_notices()
  }

  // The server's countdown may have begun as soon as the call was made, however late its reply is.
  fn show(turn: Turn, called_at: Moment) {
    @deadline = called_at + turn.limit
    @seconds_left = seconds_until(@deadline)
    @scene = :asking(turn)
  }

  fn ask(turn: Turn, called_at: Moment) {
    show(turn, called_at)

    // Waiting for a question shouldn't use up the time to answer it.
    if @is_in_doubt or Clock.now() - called_at > slow_reply { stay(turn) }
    @is_in_doubt = false
  }

  fn begin() {
    called_at = Clock.now()
    var turn = await Server.gallery.begin(id) catch error {
      if error.kind is :uncertain { @is_in_doubt = true }
      fail error
    }

    // An old reply may be to someone else's press, whose visit has expired since.
    if @is_in_doubt {
      turn = await Server.gallery.stay(turn.ticket) catch error {
        if error.kind is not :not_found { fail error }
        await Server.gallery.begin(id)
      }
    }

    ask(turn, called_at)
  }

  // A slow reply may come once its visitor has gone, and mustn't show their visit to the next.
  fn is_current(turn: Turn) -> Bool { @scene is :asking(shown) and shown.ticket == turn.ticket }

  fn answer(turn: Turn, given: Answer) {
    called_at = Clock.now()
    next = await Server.gallery.answer(turn.ticket, turn.position, given) catch error {
      if error.kind is :uncertain { @is_in_doubt = true }

      // The visit may have moved on, by an answer whose reply was lost.
      if error.kind is :invalid { stay(turn) }
      if error.kind is not :not_found { fail error }
      if is_current(turn) { @scene = :timed_out }
      return
    }

    if not is_current(turn) { return }
    if next is some(next_turn) { ask(next_turn, called_at) } else { @scene = :thanks }
  }

  action stay(turn: Turn) {
    skip if running

    called_at = Clock.now()
    latest = await Server.gallery.stay(turn.ticket) catch error {
      // After any other failure, the countdown goes on.
      if error.kind is :not_found and is_current(turn) { @scene = :timed_out }
      return
    }

    if is_current(turn) { show(latest, called_at) }
  }

  // The screen clears at once. If the server isn't told, the visit expires there by itself.
  action leave(turn: Turn, next: Scene) {
    overlap if running

    @scene = next
    await Server.gallery.leave(turn.ticket) catch _ {}
  }

  <title>{@welcome?.details.title else "Gallery survey"}</title>
  <Wall>
    match @scene {
      :asking(turn) => {
        <Progress position={turn.position} question_count={turn.question_count}/>
        <Asking
          key={(turn.ticket, turn.position)}
          asked={turn.asked}
          on.answer={await answer(turn, value)}
          on.typing={if @deadline - Clock.now() < turn.limit - typing_interval { stay(turn) }}
        />
        <footer>
          <button on.click={leave(turn, :welcome)}>"New here? Start again"</button>
          <button on.click={leave(turn, :thanks)}>"I'd like to stop"</button>
        </footer>
        if @seconds_left <= warning_seconds {
          <StillThere
            seconds={@seconds_left}
            on.stay={stay(turn)}
            on.leave={leave(turn, :welcome)}
          />
        }
      }
      :thanks => <Farewell
        heading="Thank you"
        text="Enjoy the rest of your visit."
        on.done={@scene = :welcome}
      />
      :timed_out => <Farewell
        heading="That survey timed out"
        text="It was left for a while, so we've cleared the screen."
        on.done={@scene = :welcome}
      />
      :welcome => {
        if @welcome is not some(open) {
          <Placard heading="This survey isn't open"><p>"Thank you for your interest."</p></Placard>
        } else if @is_signed_in {
          <SignedInWarning id={id}/>
        } else {
          <WelcomePlacard
            details={open.details}
            question_count={open.question_count}
            on.start={await begin()}
          />
        }
      }
    }
  </Wall>
}

view Farewell(heading: Str, text: Str, on.done) {
  <Placard heading={heading}>
    <p>{text}</p>
    <button on.click={on.done()}>"Next visitor"</button>
  </Placard>
}

// This covers the question, and with it anything that has been typed.
view StillThere(seconds: Int, on.stay, on.leave) {
  <dialog.AlertDialog class="still-there" aria-label="Still there?" on.close={on.stay()}>
    <Placard heading="Still there?">
      <p>"We'll start afresh in {seconds.with_noun("second", "seconds")}."</p>
      <button class="go" on.click={on.stay()}>"Yes, keep going"</button>
      <button on.click={on.leave()}>"I've only just arrived"</button>
    </Placard>
  </dialog.AlertDialog>
}

view SignedInWarning(id: Text) {
  <Placard heading="You're signed in as staff">
    <p>
      "Visitors could read the results on this device. Sign out, and it's ready for the gallery."
    </p>
    <button class="go" on.click={Server.sign_out("/gallery/{id}")}>"Sign out and begin"</button>
    <a href="/surveys/{id}/setup">"Back to the survey"</a>
  </Placard>
}
