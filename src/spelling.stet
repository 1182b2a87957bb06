// Decides which spellings count as the same name.
import unicode

// Two names have the same key if they differ only in case, spacing, invisible characters, how an
// accent was typed, or the kind of i, apostrophe or dash. A name that's pasted from a web page or a
// PDF often does.
pub fn spelling_key(name: Str) -> Text {
  var visible = ""
  for char in name.chars {
    if not unicode.is_default_ignorable(char) { visible.push_char(char) }
  }

  merge_lookalikes(unicode.name_key(unicode.words(visible).join(" ")))
}

const dot_above = '\u{307}'

// In lower case, İ is an i and a separate dot, and another accent may come between the two.
fn merge_lookalikes(lower_case: Str) -> Text {
  var merged = "", is_on_i = false
  for char in unicode.nfd(lower_case).chars {
    plain = plain_form(char)
    if unicode.category(plain) is not :nonspacing_mark { is_on_i = plain == 'i' }
    if not (is_on_i and plain == dot_above) { merged.push_char(plain) }
  }

  merged
}

fn plain_form(char: Char) -> Char {
  match char {
    'ı' => 'i'
    '\u{2018}' | '\u{2019}' | '\u{2bc}' => '\''
    '\u{2010}'..='\u{2014}' | '\u{2212}' => '-'
    else => char
  }
}
