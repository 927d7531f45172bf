// The lines in the statistician's file that say which rows are subtotals, and of which others.
import unicode
import ./csv_file { Record }
import ./notation { Invalid, has_key }
import ./outline { Fault, Outline, Range }

pub const key = "#subtotal"

pub fn is_declaration(record: Record) -> Bool { has_key(record, key) }

pub spec fn declares(outline: Outline, row_names: [Text], row: Int, fields: Record) -> Bool {
  row_names.size == outline.rows
    and 0 <= row < outline.rows
    and outline.ranges[row] is some(range)
    and range.first < outline.rows
    and fields == ["#subtotal", row_names[row], row_names[range.first], row_names[range.last]]
}

pub fn fields(outline: Outline, row_names: [Text], row: Size) -> Record {
  require row_names.size == outline.rows and row < outline.rows
  claim declares(outline, row_names, row, result)

  range = outline.range(row)
  [key, row_names[row], row_names[range.first], row_names[range.last]]
}

// Each line begins with the key.
pub fn parse_all(lines: [Record], row_names: [Text]) -> Outline {
  claim if succeeds { result.rows == row_names.size }

  trimmed = row_names.map(name => unicode.trim(name))
  var ranges = List<Range?>.filled(row_names.size, none)
  for line in lines {
    [subtotal, first, last] = names_in(line)
    row = find_row(trimmed, subtotal, subtotal)
    if ranges[row] is not none { fail refusal(subtotal, "it's declared twice") }
    ranges[row] = Range {
      first: find_row(trimmed, first, subtotal),
      last: find_row(trimmed, last, subtotal),
    }
  }

  Outline.new(ranges) catch fault {
    fail match fault {
      :backward(row) => refusal(trimmed[row], "its range runs backward")
      :apart(row) => refusal(trimmed[row], "it isn't next to its range, just above or just below")
      :splits(row, other) => refusal(
        trimmed[row],
        "its range holds only part of {trimmed[other]} and the rows that it adds up",
      )
    }
  }
}

fn names_in(line: Record) -> [Str; 3] {
  given = line[1..].map(field => unicode.trim(field))
  names = given.filter(name => not name.is_empty())
  if names is [subtotal, first, last] and given[..3] == names { return [subtotal, first, last] }
  fail refusal(
    if given is [name, ..] and not name.is_empty() { name } else { "with no name" },
    "its line needs just three names: its own, its first row's and its last row's",
  )
}

fn find_row(row_names: [Str], name: Str, subtotal: Str) -> Size {
  row = row_names.find(name)
    else fail refusal(subtotal, "no row before the Total row is named {name}")
  if row_names[row + 1..].has(name) { fail refusal(subtotal, "more than one row is named {name}") }
  row
}

fn refusal(subtotal: Str, fault: Str) -> Invalid {
  Invalid { reason: "subtotal {subtotal}: {fault}" }
}
