// Tells whether a plot or a batch has been listed before, however its name was typed.
import unicode

pub type NameSet { keys: Set<Text> = Set() }

pub fn NameSet.new() -> NameSet { NameSet {} }

// Returns false if it already has the same name.
pub fn NameSet.add(edit self, name: Str) -> Bool { @keys.add(name_key(name)) }

// Names are the same if they only differ in case, in spacing, in invisible characters, or in how an
// accent or an apostrophe was typed.
fn name_key(name: Str) -> Text {
  // Invisible characters go first, since one may split a run of spaces, or a letter from its
  // accent.
  var visible = "", key = ""
  for letter in name.chars {
    if not is_invisible(letter) { visible.push_char(letter) }
  }

  // Apostrophes go last, since the library spells ŉ with one.
  for letter in unicode.name_key(unicode.words(visible).join(" ")).chars {
    key.push_char(if letter is '\u{2018}' | '\u{2019}' | '\u{2bc}' { '\'' } else { letter })
  }

  key
}

fn is_invisible(letter: Char) -> Bool {
  letter is '\u{ad}' | '\u{200b}'..='\u{200d}' | '\u{2060}' | '\u{feff}'
}
