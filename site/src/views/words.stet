// An answer's words, to pick its form from.
import ../rules/sentence { with_pick, words_of }

// They're checkboxes and not buttons, so that Enter on one still submits the form around it.
pub view Words(typed: Str, picks: List<Int>, on.pick: List<Int>, ...div) {
  <div ... class="words" role="group" aria-label="The words of the verb" dir="auto">
    for position, word in words_of(typed) key position {
      <label class="word">
        <input
          type="checkbox"
          aria-label="Pick {word}"
          checked={picks.has(position)}
          on.change={on.pick(with_pick(picks, position, checked))}
        />
        <span>{word}</span>
      </label>
    }
  </div>
}
