// A session with the speaker. It takes over the whole page, so no table of answers is in reach.
import icons { Icon }
import locale
import widgets/dialog
import ../library { open_library, example_id }
import ../rules/cell { Cell }
import ../rules/change { Change }
import ../rules/example
import ../rules/notebook { Notebook }
import ../rules/session { Phase, Session, extra_minutes }
import ./declining { confirm_decline }
import ./look_back { LookBack }
import ./question { Question }
import ./weave { Weave }

pub view Interview(library: open_library, id: Str, notebook: Notebook, session: Session) {
  var now = Clock.now()
  var is_looking_back = false
  live phase = session.phase(@now)
  live survey = notebook.survey()
  live answered = notebook.record.answers.count(it => it.session == notebook.sessions.size)

  task keep_time {
    loop {
      await sleep(1s)
      @now = Clock.now()
    }
  }

  // The page may have been left while the list was open.
  task resume_on_opening {
    claim open_library.resume called

    library.resume(id)
  }

  // Each step reads the clock for the screen too, so that the two never disagree.
  fn step(change: Change) {
    library.change(id, change)
    @now = Clock.now()
  }

  fn doubt(position: Int, is_unsure: Bool) {
    step(:set_unsure(position, is_unsure))
    return_cursor()
  }

  fn set_private(cell: Cell, is_private: Bool) {
    step(:set_private(:form(cell), is_private))
    return_cursor()
  }

  action decline(cell: Cell) {
    skip if running

    if await confirm_decline(:form(cell)) { step(:decline(:form(cell))) }
    return_cursor(is_from_dialog: true)
  }

  // Corrections put no question themselves.
  fn stop_looking_back() {
    claim open_library.resume called

    @is_looking_back = false
    library.resume(id)
    @now = Clock.now()
    return_cursor(is_from_dialog: true)
  }

  fn extend() {
    step(:extend)
    return_cursor()
  }

  // The cursor goes to the answer, even if it was in the note. The closing screen has no answer, so
  // there it leaves only a dialog, for the heading. This asks the library, since `notebook` is what
  // was last drawn, and a question may have been put since.
  fn return_cursor(is_from_dialog: Bool = false) {
    if library.notebooks.get(id)?.record.prompt is not none {
      Window.focus("answer")
    } else if is_from_dialog {
      Window.focus("closing")
    }
  }

  action end_early() {
    skip if running

    detail = "The answers so far are saved. The question on the screen goes back on the list, without anything that you’ve typed for it."
    if await dialog.confirm("End the session?", detail: detail, accept: "End it") { step(:end) }
  }

  <title>"Session {notebook.sessions.size}"</title>
  <main class="interview phase-{@phase.name}">
    <header>
      <p><strong>"Session {notebook.sessions.size}"</strong> " · {notebook.cover.language}"</p>
      <Timer session={session} now={@now}/>
      if notebook.record.prompt is not none {
        <button class="ghost" on.click={end_early()}>"End session"</button>
      }
    </header>
    <div class="stage">
      if notebook.record.prompt is some(prompt) {
        <TimeNotice phase={@phase} on.extend={extend()}/>
        <Question
          key={prompt.cell}
          prompt={prompt}
          is_private={notebook.record.is_private(prompt.cell)}
          letters={notebook.cover.letters}
          verb_place={notebook.plan.verb_place}
          practice={
            if id == example_id { example.practice_reply(notebook, prompt.cell) } else { none }
          }
          on.private={set_private(prompt.cell, value)}
          on.reply={step(:reply(prompt, value))}
        />
      } else {
        <Closing phase={@phase} on.extend={extend()} on.end={step(:end)}/>
      }
      if notebook.record.answers.last() is some(last) and @answered > 0 {
        <Afterthoughts
          is_unsure={last.is_unsure}
          is_private={notebook.record.is_private(last.cell)}
          is_verb_private={notebook.record.is_private_verb(last.cell.verb)}
          is_declined={notebook.record.is_declined(last.cell)}
          on.unsure={doubt(notebook.record.answers.size - 1, value)}
          on.private={set_private(last.cell, value)}
          on.decline={decline(last.cell)}
          on.look_back={@is_looking_back = true}
        />
      }
    </div>
    <footer>
      <Weave plan={notebook.plan} survey={@survey}/>
      <p class="tally">"{@answered.with_noun("answer", "answers")} this session"</p>
    </footer>
  </main>
  if @is_looking_back {
    <LookBack library={library} id={id} notebook={notebook} on.close={stop_looking_back()}/>
  }
}

// For a speaker who thinks again just after answering. It doesn't say what the answer was.
view Afterthoughts(
  is_unsure: Bool,
  is_private: Bool,
  is_verb_private: Bool,
  is_declined: Bool,
  on.unsure: Bool,
  on.private: Bool,
  on.decline,
  on.look_back,
) {
  <div class="row afterthoughts" role="group" aria-label="The previous answer">
    <span class="muted">"The previous answer:"</span>
    if not is_declined {
      <label>
        <input type="checkbox" checked={is_unsure} on.change={on.unsure(checked)}/>
        "Ask again later"
      </label>
    }
    <label>
      <input
        type="checkbox"
        checked={is_private}
        disabled={is_verb_private}
        on.change={on.private(checked)}
      />
      "Keep private"
    </label>
    if is_declined {
      <span class="badge">"Declined, and never asked again"</span>
    } else {
      <button class="small" on.click={on.decline()}>"Never ask again"</button>
    }
    <button class="small" on.click={on.look_back()}>"Look back"</button>
  </div>
}

view Timer(session: Session, now: Moment) {
  live length = max(1, (session.ends - session.started).ms())
  live percent = ((now - session.started).ms() * 100 / @length).clamp(0, 100)

  <div class="timer">
    <div class="track"><div style.width="{@percent}%"></div></div>
    <span role="timer">
      if now >= session.ends { "Time is up" } else { "{session.minutes_left(now)} min left" }
    </span>
    <span class="muted wide-only">"until {locale.moment_time(session.ends)}"</span>
  </div>
}

view TimeNotice(phase: Phase, on.extend) {
  <div role="status">
    if phase != :working {
      <p class="notice">
        <span>
          <Icon name={icons.sunset}/>
          " "
          if phase == :over {
            "The agreed time is up. This is the last question."
          } else {
            "Winding down. Nothing new will be started after this."
          }
        </span>
        <button class="link" on.click={on.extend()}>
          "We agreed on {extra_minutes} more minutes"
        </button>
      </p>
    }
  </div>
}

table closing_words(phase: Phase) -> Str {
  :working      => "That’s all there is to ask today."
  :winding_down => "This is a good place to stop."
  :over         => "That’s the agreed time."
}

// The heading takes the focus and not a button, so that one Enter too many doesn't bring up the
// tables in front of the speaker.
view Closing(phase: Phase, on.extend, on.end) {
  <div class="closing stack">
    <h1 id="closing" tabindex="-1" autofocus>{closing_words(phase)}</h1>
    <p class="muted">
      "Thank the speaker, and ask whether anything from today should stay private."
    </p>
    <div class="row">
      <button class="primary" on.click={on.end()}>"Finish the session"</button>
      if phase != :working {
        <button on.click={on.extend()}>"We agreed on {extra_minutes} more minutes"</button>
      }
    </div>
  </div>
}
