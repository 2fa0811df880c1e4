// What the person calls a panel.
import unicode

pub const longest_name = 24

// This is empty for a panel that hasn't been named. A letter with its accents is one character.
pub type Name { words: Text }
  claim unicode.grapheme_count(@words) <= 24

pub const no_name = Name { words: "" }

pub Name is Shown {
  fn text(self) -> Text { @words }
}

pub Name is FromText {
  // Tidies the spaces, and is none if what's left is too long. A name in a file is read by this
  // too.
  fn read(typed: Str) -> Name? {
    words = unicode.words(typed).join(" ")
    if unicode.grapheme_count(words) <= longest_name { Name { words } } else { none }
  }
}
