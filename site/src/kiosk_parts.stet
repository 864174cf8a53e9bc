// What a visitor sees. The gallery's page and the staff's preview both draw these.
import icons { Icon }
import notices { Notices }
import ../../share/survey_details { Details }
import ../../share/wording { Answer, Comment, max_comment_size, ScaleEnds, Wording }

// Stet's pages quote unsaved typing in a notice, so that it isn't lost. Here the next visitor would
// read it, so such a notice is never drawn with its quote, and is dismissed at once.
pub view Wall(children: view()) {
  task forget_typing {
    restart on notices.all

    for notice in notices.all {
      if not notice.quote.is_empty() { notice.choose(:dismiss) }
    }
  }

  <main class="kiosk">
    children()
    <Notices status class="kiosk-status" never_confirm={[:closing_the_tab]}>
      view show(notice) {
        <p>
          if notice.quote.is_empty() { "{notice.text}" } else { "Clearing the screen…" }
        </p>
        <notices.Buttons notice={notice}/>
      }
    </Notices>
  </main>
}

// A heading in the middle of the wall, with whatever goes below it.
pub view Placard(heading: Str, children: view()) {
  <div class="placard"><h1 tabindex="-1" autofocus>{heading}</h1>children()</div>
}

pub view WelcomePlacard(details: Details, question_count: Int, on.start) {
  <Placard heading={details.title}>
    if not details.invitation.is_blank() { <p>{details.invitation}</p> }
    <button class="go" on.click={await on.start()}>"Start"<Icon name={icons.arrow_right}/></button>
    <small>
      "{question_count} questions. We don't ask who you are, and you can stop at any time."
    </small>
  </Placard>
}

pub view Progress(position: Int, question_count: Int) {
  <div class="steps">
    <p>"Question {position + 1} of {question_count}"</p>
    <div aria-hidden="true">
      for step in 0..question_count { <span class.done={step <= position}></span> }
    </div>
  </div>
}

// Give this a key, so that nothing that's typed for one question is left in the next.
pub view Asking(asked: Wording, on.answer: Answer, on.typing) {
  <div class="asking">
    <h1 tabindex="-1" autofocus>{asked.prompt}</h1>
    match asked.format {
      :choice(_) => <Options class="choices" asked={asked} on.pick={await on.answer(value)}/>
      :scale(ends) => {
        <Options class="scale" asked={asked} on.pick={await on.answer(value)}/>
        <ScaleLabels ends={ends}/>
      }
      :written => <CommentBox on.send={await on.answer(value)} on.typing={on.typing()}/>
    }
  </div>
}

view Options(asked: Wording, on.pick: Answer, ...div) {
  var is_sending = false

  // On a slow network a visitor may tap a second option, which would only be refused.
  fn pick(index: Size) {
    if @is_sending { return }
    @is_sending = true
    await on.pick(:picked(index)) catch error {
      @is_sending = false
      fail error
    }
  }

  <div role="group" aria-label={asked.prompt} ...>
    for index, option in asked.format.options() key index {
      <button on.click={await pick(index)}>{option}</button>
    }
  </div>
}

view ScaleLabels(ends: ScaleEnds) {
  <p class="scale-ends"><span>{ends.low}</span><span>{ends.high}</span></p>
}

// The device is shared, so neither the page nor the browser may remember what's typed here.
view CommentBox(on.send: Answer, on.typing) {
  var typed = ""
  live comment = Comment.of(@typed.trim())

  <textarea
    aria-label="Your answer"
    placeholder="A few words are plenty"
    maxlength={max_comment_size}
    autocomplete="off"
    spellcheck="false"
    data-never-store=""
    value={edit @typed}
    on.input={on.typing()}
  ></textarea>
  <button
    class="go"
    disabled={@comment is none}
    on.click={if @comment is some(comment) { await on.send(:wrote(comment)) }}
  >
    "Next"
    <Icon name={icons.arrow_right}/>
  </button>
}
