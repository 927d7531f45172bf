// The lines in the statistician's file that give the threshold and the margin.
import unicode
import ./audit { Policy, Positive }
import ./csv_file { Record }
import ./notation { Invalid, has_key, parse_cell }

pub const margin_key = "#margin"
pub const threshold_key = "#threshold"

pub fn is_setting(record: Record) -> Bool {
  has_key(record, threshold_key) or has_key(record, margin_key)
}

// A setting that isn't given has its usual value.
pub fn parse_all(records: [Record]) -> Policy {
  Policy {
    threshold: parse(records, threshold_key) else Policy {}.threshold,
    margin: parse(records, margin_key) else Policy {}.margin,
  }
}

// A setting that could be read in two ways is refused, since the lower would protect less.
fn parse(records: [Record], key: Str) -> Positive? {
  found = records.filter(record => has_key(record, key))
  record = try found.first()
  if found.size > 1 { fail Invalid { reason: "{key} is given more than once" } }
  if record.get(1)?.trim().to_int() is some(number)
      and number >= 1
      and record[2..].all(field => field.is_blank()) {
    return number
  }

  fail Invalid { reason: "{key} needs a whole number of 1 or more" }
}

// Takes the table's own rows, among which a misspelled setting would be left.
pub fn check_none_misspelled(rows: [Record]) {
  record = rows.first_where(looks_like_setting) else return
  fail Invalid { reason: "{record[0]} isn't a setting. Those are {margin_key} and {threshold_key}" }
}

fn looks_like_setting(record: Record) -> Bool {
  record is [name, value] and unicode.trim(name).starts_with("#") and parse_cell(value) is not none
}
