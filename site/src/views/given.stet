// One answer, and the corrections that Look back and Tables both offer.
import ../library { open_library }
import ../rules/record { Answer }
import ../rules/sentence { pieces_of }
import ./words { Words }

// The answer as it was typed, and its words to pick from. The children go below those.
pub view Given(library: open_library, id: Str, position: Int, answer: Answer, children: view()) {
  <article class="given" class.slip={answer.is_slip} aria-label="The answer {answer.typed}">
    <p class="form" dir="auto">
      for place, piece in pieces_of(answer.typed, answer.picks) key place {
        if piece.is_picked { <mark>{piece.text}</mark> } else { {piece.text} }
      }
    </p>
    if answer.omission is none {
      <Words
        typed={answer.typed}
        picks={answer.picks}
        on.pick={library.change(id, :set_picks(position, value))}
      />
    } else {
      <p class="muted">
        "Its sentence reads “[withheld]” in the file that this notebook came from."
      </p>
    }
    children()
  </article>
}

pub view SlipBox(library: open_library, id: Str, position: Int, answer: Answer) {
  <label>
    <input
      type="checkbox"
      checked={answer.is_slip}
      on.change={library.change(id, :set_slip(position, checked))}
    />
    "My typing slip"
  </label>
}
