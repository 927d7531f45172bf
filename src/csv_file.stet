// Turns rows of fields into a whole CSV file.
import csv

pub type Record = List<Text>

// Without this at the start of a file, Excel garbles the macrons in place names.
const byte_order_mark = "\u{feff}"

// In a file for people, a field that a spreadsheet would run as a formula gets a ' before it.
pub fn write(records: [Record], for_people: Bool) -> Text {
  proved require every record in records { record.size > 0 }
  claim has_just(csv.rows(result, ','), records, for_people)

  var writer = if for_people { csv.Writer.for_people(',') } else { csv.Writer.for_programs(',') }
  for at, record in records {
    // Writing a row doesn't change the writer's settings.
    invariant writer.separator_byte() == ',' and writer.escapes_formulas() == for_people

    // The text so far is the records so far, and nothing else.
    invariant csv.is_written_table(writer.pending_text(), records[..at], ',', for_people)

    spec before = writer.pending_text()
    writer.write_row(record)
    proof csv.written_table_grows(writer.pending_text(), before, records, at, writer)
  }

  proof csv.written_table_reads_back(writer.pending_text(), records, ',', for_people)
  byte_order_mark + writer.take_text()
}

// What a reader found has these fields and no others, apart from a ' that guards against a formula.
pub spec fn has_just(found: [Record], records: [Record], for_people: Bool) -> Bool {
  found.size == records.size and every line, record in records {
    found[line].size == record.size
      and every at, field in record { csv.reads_back_as(found[line][at], field, for_people) }
  }
}
