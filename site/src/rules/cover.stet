// Whose notebook it is, and for which language.
import json { Json }

pub data Cover {
  language: Text,
  speaker: Text = "",
  // What `speaker` was before it was changed or cleared. These never leave the browser.
  former_names: List<Text> = [],
  is_speaker_private: Bool = false,
  // Letters that the keyboard lacks, with spaces between them.
  letters: Text = "",
}

pub Cover is Json

pub type CoverEdit = language(Text) | speaker(Text) | is_speaker_private(Bool) | letters(Text)

pub fn Cover.title(self) -> Text {
  if @speaker.is_empty() { @language } else { "{@language} with {@speaker}" }
}

// Every name that the notebook has had for its speaker.
pub fn Cover.names(self) -> List<Text> {
  claim every name: Text {
    result.has(name) == (not name.is_empty() and (name == @speaker or @former_names.has(name)))
  }

  ([@speaker] + @former_names).filter(name => not name.is_empty())
}

pub fn Cover.apply(edit self, how: CoverEdit) {
  match how {
    :language(language) => @language = language
    :speaker(speaker) => {
      @former_names = @names().filter(name => name != speaker)
      @speaker = speaker
    }
    :is_speaker_private(is_private) => @is_speaker_private = is_private
    :letters(letters) => @letters = letters
  }
}
