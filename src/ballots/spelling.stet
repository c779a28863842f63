// Tells when texts that differ in their bytes are the same to a person who reads them.
import unicode

// Drops the characters that don't show, leaves one space between words, and joins each accent to
// its letter.
pub fn as_seen(text: Str) -> Text {
  var shown = ""
  for c in text.chars {
    if c.is_space() or not is_invisible(c) { shown.push_char(c) }
  }

  unicode.nfc(unicode.words(shown).join(" "))
}

// Two lines of a ballot that have the same key would be taken for one candidate.
pub fn name_key(name: Str) -> Text { unicode.name_key(as_seen(name)) }

pub fn looks_blank(text: Str) -> Bool { as_seen(text).is_empty() }

fn is_invisible(c: Char) -> Bool { c.is_unsafe_to_print() or unicode.is_default_ignorable(c) }
