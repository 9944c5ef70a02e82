// Which spellings are the same sponsor.
import unicode

// Two names are the same sponsor exactly when they have the same key. It ignores capitals, the kind
// of apostrophe, the spaces around a name, and which spaces or how many are between its words.
pub fn key_of(sponsor: Str) -> Text {
  unicode.words(unicode.name_key(sponsor)).join(" ").replace("‘", "'").replace("’", "'")
}
