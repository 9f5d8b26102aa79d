// The rules for comparing names. Two names are the same if their keys are.
import text_search
import unicode

// The key of a star's or a constellation's name, which has no capitals, no accents and no extra
// spaces. `fold` alone would keep some rare capitals. The spacing comes last, since dropping a mark
// can bring two spaces together.
pub fn object_key(name: Str) -> Text { evenly_spaced(text_search.fold(unicode.name_key(name))) }

// The same with its accents, so that a search can list first the names that are accented as typed.
pub fn accented_key(name: Str) -> Text { evenly_spaced(unicode.name_key(name)) }

// The key of a seat's name, which has no capitals. Unlike an object's, it's meant to keep accents
// and inner spaces: A1 and Ä1 are two seats, and a file that has both must load.
pub fn seat_key(name: Str) -> Text { unicode.name_key(name) }

const visible_ascii = ascii_set_where(c => c is '!'..='~')

// Whether it's only words in ASCII, with one space between each two.
fn is_plainly_spaced(name: Str) -> Bool {
  var is_in_word = false
  for byte in name.bytes {
    if not (visible_ascii.has(byte) or (is_in_word and byte == ' ')) { return false }
    is_in_word = byte != ' '
  }

  is_in_word
}

// A name's words with one space between each two. A zero-width space counts as nothing.
fn evenly_spaced(take name: Text) -> Text {
  // A search goes through every name at each key, and nearly all of them are fine as they are.
  if is_plainly_spaced(name) { return name }
  unicode.words(name.replace("\u{200b}", "")).join(" ")
}
