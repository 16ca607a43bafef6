// Decides when two spellings are the same name.
import unicode

// Has one plain space for each run of any kind of whitespace, and none at the ends.
pub fn single_spaced(text: Str) -> Text { unicode.words(text).join(" ") }

// Two names have the same key if they differ only in case, in spacing, in characters that can't be
// seen, or in the style of a character, such as a curly apostrophe or a full-width letter.
// Otherwise someone who was listed twice would count as two people.
pub fn key(name: Str) -> Text {
  var plain = ""
  for char in name.chars {
    if not is_invisible(char) { plain.push_char(plain_punctuation(char)) }
  }

  unicode.name_key(single_spaced(unicode.nfkc(plain)))
}

fn is_invisible(char: Char) -> Bool {
  not char.is_space() and (unicode.is_default_ignorable(char) or char.is_unsafe_to_print())
}

// Phones and word processors swap these in as people type.
fn plain_punctuation(char: Char) -> Char {
  match char {
    '‘' | '’' | 'ʼ' | '`' | '´' => '\''
    '“' | '”' => '"'
    '\u{2010}'..='\u{2015}' | '\u{2212}' => '-'
    else => char
  }
}
