// What the parts of the statistician's own file have in common: how a count and its mark are
// written, how a line is known by its key, and how a fault is reported.
import system
import unicode
import ./csv_file { Record }
import ./grid { Count, Mark }

pub data Invalid { reason: Text }

pub Invalid is Shown {
  fn text(self) -> LogLine { system.unquoted_line(@reason) }
}

pub table suffix(mark: Mark) -> Str {
  :shown   => ""
  :hidden  => "*"
  :flagged => "!"
}

pub fn parse_cell(field: Str) -> (Count, Mark)? {
  text = unicode.trim(field)
  for mark in Mark.all {
    digits = text.strip_suffix(suffix(mark)) else continue
    number = digits.parse_digits(10) else continue
    return (try Count.of(number), mark)
  }

  none
}

// Whether the line begins with this key, such as #margin.
pub fn has_key(record: Record, key: Str) -> Bool {
  record.first() is some(name) and name.trim() == key
}
