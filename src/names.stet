// Decides when two spellings are the same name.
import unicode

// Has one plain space for each run of any kind of whitespace, and none at the ends.
pub fn single_spaced(text: Str) -> Text { unicode.words(text).join(" ") }

// Leaves out control characters and direction marks, which could change the rest of the screen.
pub fn printable(name: Str) -> Text {
  var kept = ""
  for char in name.chars {
    if not char.is_unsafe_to_print() { kept.push_char(char) }
  }

  single_spaced(kept)
}

// Two names have the same key if they differ only in case, in spacing, in characters that can't be
// seen, or in the style of a character, such as a curly apostrophe or a full-width letter.
// Otherwise someone who was listed twice would count as two people.
pub fn key(name: Str) -> Text {
  // Styles are taken off first. That turns ´, which people type as an apostrophe, into a space with
  // an accent.
  var plain = ""
  for char in unicode.nfkd(name).replace(" \u{301}", "'").chars {
    if not is_invisible(char) { plain.push_char(plain_punctuation(char)) }
  }

  // The capital of i is İ in Turkish, where I is the capital of ı, so all four have to be the same.
  unicode.name_key(single_spaced(plain).replace("ı", "i")).replace("i\u{307}", "i")
}

// U+FFF9 to U+FFFC mark where pasted text had a note or a picture.
fn is_invisible(char: Char) -> Bool {
  if char.is_space() { return false }
  unicode.is_default_ignorable(char) or char.is_unsafe_to_print() or char is '\u{fff9}'..='\u{fffc}'
}

// Phones and word processors swap these in as people type.
fn plain_punctuation(char: Char) -> Char {
  match char {
    '‘' | '’' | '‚' | '‛' | '‹' | '›' | 'ʻ' | 'ʼ' | '′' | '`' => '\''
    '“' | '”' | '„' | '\u{201f}' | '«' | '»' | '⹂' => '"'
    '\u{300c}'..='\u{300f}' | '\u{301d}'..='\u{301f}' => '"'  // East Asian quotation marks
    '\u{2053}' | '\u{2212}' => '-'                            // a swung dash and a minus sign
    '\u{2800}' => ' '                                         // an empty Braille cell
    else => if unicode.category(char) is :dash_punctuation { '-' } else { char }
  }
}
