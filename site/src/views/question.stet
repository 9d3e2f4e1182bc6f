// One question, and the field for its answer. This view isn't given the record, so it has no
// earlier answer to show, and a recheck looks like any other question.
import browser
import icons { Icon }
import unicode
import widgets/dialog
import ../rules/cell { Cell }
import ../rules/change { Reply }
import ../rules/record { Entry, Prompt }
import ../rules/sentence { VerbPlace }
import ./typing { LeaveGuard }
import ./words { Words }

// `practice` is what the example's pretend speaker would say. A private mark is saved as it's
// ticked, and not with the answer, since the question may be left without one.
pub view Question(
  prompt: Prompt,
  is_private: Bool,
  letters: Str,
  verb_place: VerbPlace,
  practice: Entry?,
  on.private: Bool,
  on.reply: Reply,
) {
  // A mark that came with the question may cover earlier answers, so it can't be lifted here.
  var came_private = is_private
  var entry = Entry { typed: "" }
  var is_missing = false
  var is_declining = false

  // Whether the note has had the cursor since the answer last did.
  var is_in_note = false
  live is_locked = is_private and @came_private
  live has_answer = not unicode.trim(@entry.typed).is_empty()
  live has_typing = @has_answer or not unicode.trim(@entry.note).is_empty()

  fn save() {
    @is_missing = not @has_answer
    if @has_answer { on.reply(:answered(@entry)) } else { Window.focus("answer") }
  }

  fn save_as_unsure(key: KeyEvent) {
    if key.key != "Enter" or not key.shift { return }
    key.prevent_default()
    if @has_answer { @entry.is_unsure = true }
    save()
  }

  action skip_question() {
    skip if running

    if not @has_typing
        or await dialog.confirm("Skip, and drop what you’ve typed?", accept: "Skip it") {
      await on.reply(:skipped)
    }
  }

  fn retype(typed: Str) { @entry = @entry.retyped(typed, verb_place) }

  fn insert(letter: Str) {
    if @is_in_note {
      @entry.note = write_at_cursor(document.element("input#note"), @entry.note, letter)
    } else {
      retype(write_at_cursor(document.element("input#answer"), @entry.typed, letter))
    }
  }

  fn hear(said: Entry) {
    @entry = said
    Window.focus("answer")
  }

  // The browser mustn't suggest an earlier answer, or correct this one.
  <form class="question" autocomplete="off" on.submit={save()}>
    <p class="eyebrow">
      "{prompt.cell.verb} · {prompt.cell.subject.gloss()} · {prompt.cell.tense}"
    </p>
    <h1 id="question">{prompt.question}</h1>
    <input
      id="answer"
      class="form"
      aria-label="Answer"
      aria-describedby="question"
      placeholder="Type what you hear"
      dir="auto"
      autofocus
      autocomplete="off"
      autocapitalize="off"
      autocorrect="off"
      spellcheck="false"
      value={@entry.typed}
      on.focus={@is_in_note = false}
      on.input={retype(value)}
      on.keydown={save_as_unsure(event)}
    />
    <Words
      typed={@entry.typed}
      picks={@entry.picks}
      on.pick={@entry.picks = value}
      on.keydown={save_as_unsure(event)}
    />
    if @is_missing and not @has_answer {
      <p class="danger" role="alert">"Type what the speaker said, or skip the question."</p>
    }
    <div class="row aids">
      for position, letter in unicode.words(letters) key position {
        <button type="button" class="letter" aria-label="Insert {letter}" on.click={insert(letter)}>
          {letter}
        </button>
      }
      if practice is some(said) {
        <button type="button" class="ghost end" on.click={hear(said)}>
          <Icon name={icons.message_circle}/>
          "Let the pretend speaker answer"
        </button>
      }
    </div>
    <div class="row marks" on.keydown={save_as_unsure(event)}>
      <label><input type="checkbox" checked={edit @entry.is_unsure}/> "Unsure"</label>
      <label>
        <input
          type="checkbox"
          checked={is_private}
          disabled={@is_locked}
          aria-describedby={if @is_locked { "why-locked" } else { none }}
          on.change={on.private(checked)}
        />
        "Private"
      </label>
      if @is_locked {
        <small id="why-locked" class="muted">
          "This form or its verb is marked private. The mark can be lifted under Tables."
        </small>
      }
      <input
        id="note"
        class="note"
        aria-label="Note"
        placeholder="Add a note"
        value={edit @entry.note}
        on.focus={@is_in_note = true}
      />
    </div>
    <div class="row">
      <button class="primary" on.keydown={save_as_unsure(event)}>"Save answer"</button>
      <button type="button" on.click={skip_question()}>"Skip for today"</button>
      <button type="button" on.click={@is_declining = true}>"Speaker declines"</button>
      <small class="muted end wide-only">
        <kbd>"Shift"</kbd> " " <kbd>"Enter"</kbd> " saves as unsure"
      </small>
    </div>
  </form>
  <LeaveGuard has_unsaved={@has_typing}/>
  if @is_declining {
    <Decline
      cell={prompt.cell}
      is_marked_private={is_private}
      has_typing={@has_typing}
      on.reply={on.reply(value)}
      on.close={@is_declining = false}
    />
  }
}

// Returns the field's text with the letter over its selection, and leaves the cursor after that.
fn write_at_cursor(field: HTMLInputElement, text: Str, letter: Str) -> Text {
  before = String.slice(text, 0, field.selection_start else 0)
  after = String.slice(text, field.selection_end else 0, text.utf16_size())
  Window.focus(field.id)
  Window.place_caret(field.id, "{before}{letter}")
  "{before}{letter}{after}"
}

view Decline(cell: Cell, is_marked_private: Bool, has_typing: Bool, on.reply: Reply, on.close) {
  var is_private = is_marked_private

  <dialog.Dialog aria-label="What does the speaker decline?" on.close={on.close()}>
    <div class="stack">
      <h2>"What does the speaker decline?"</h2>
      <p class="muted">"It will never be asked again in this notebook. That can’t be undone."</p>
      if has_typing {
        <p class="muted">"What you’ve typed for this question will be dropped."</p>
      }
      <label><input type="checkbox" checked={edit @is_private}/> "Keep it private too"</label>
      <div class="row">
        <button on.click={on.reply(:declined(:form(cell), @is_private))}>"Only this form"</button>
        <button on.click={on.reply(:declined(:verb(cell.verb), @is_private))}>
          "Every form of ‘{cell.verb}’"
        </button>
        <button class="ghost end" autofocus on.click={on.close()}>"Cancel"</button>
      </div>
    </div>
  </dialog.Dialog>
}
