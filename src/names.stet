// How a name that someone typed is shown, on a trip or anywhere else.
import unicode

pub fn readable(name: Str) -> Text {
  words = visible_words(name)
  if words.is_empty() { "Player" } else { words.join(" ") }
}

// Names that have the same appearance can't be told apart.
pub fn appearance(name: Str) -> Text {
  unicode.name_key(without(visible_words(name).join(" "), unicode.is_default_ignorable))
}

const braille_blank = '\u{2800}'

// The page shows a run of spaces as one, and a change of direction would spill into the sentence
// that the name is in. Other invisible characters stay once a word has begun, since some scripts
// and emoji need them.
fn visible_words(name: Str) -> List<Text> {
  unicode
    .split_where(name, c => c.is_space() or c == braille_blank)
    .map(word => without(word, c => c.is_unsafe_to_print()))
    .map(word => Text(unicode.split_prefix_where(word, is_no_initial).1))
    .filter(word => not word.is_empty())
}

// An avatar shows just the start of a word, and an accent with no letter under it takes no room.
fn is_no_initial(c: Char) -> Bool {
  unicode.is_default_ignorable(c) or unicode.char_width(c) == 0
}

fn without(text: Str, is_dropped: fn(Char) -> Bool) -> Text {
  unicode.split_where(text, is_dropped).join("")
}
