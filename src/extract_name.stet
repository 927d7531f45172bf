// What an extract's file is called.
import unicode

pub fn of(published_name: Str, subtotal_name: Str) -> Text {
  "{published_name.trim_suffix(".csv")}-{with_dashes(unicode.trim(subtotal_name))}.csv"
}

// Each run of characters other than letters and digits becomes one dash.
fn with_dashes(name: Str) -> Text {
  var dashed = "", is_in_word = false
  for char in name.chars {
    is_in_word =
      unicode.is_letter(char) or unicode.is_digit(char) or (is_in_word and is_accent(char))
    if is_in_word { dashed.push_char(char) } else if not dashed.ends_with("-") { dashed.push('-') }
  }

  dashed
}

// Some programs store ā as an a and then a macron.
fn is_accent(char: Char) -> Bool { unicode.category(char) is :nonspacing_mark | :spacing_mark }
