// The files: the statistician's own table, the one that she publishes, and the extracts beside
// that. Nothing here asks her anything, and a write that would harm another of them is refused.
import file_changes { Snapshot }
import file_details
import io
import system
import ./extract_name
import ./publish { is_releasable }
import ./sheet { Sheet }
import ./sheet_reader
import ./sheet_writer

pub data Files {
  source: Path,
  published: Path,
  // Extracts go here. Taking a Path's parent is an opt-out that package.stet forbids, so main has
  // to find this from the command line.
  published_folder: Path,
}

// What an export writes: the published file, or the extract of the subtotal in this row.
pub type Release = whole_table | extract(subtotal: Size)

// Only a subtotal has an extract.
pub fn Release.is_in(self, sheet: Sheet) -> Bool {
  :extract(row) = self else return true
  row < sheet.grid.rows and not sheet.grid.outline.is_ordinary(row)
}

const owner_only = 0o600

pub table Refusal      | message: LogLine {
  blocked              | "some cells are still red"
  same_file            | "the table and the published file have to be different files"
  broken_link          | "the table's file is missing, and one of the two names is a broken link"
  no_name              | "the published file's name is a folder's"
  extract_is_table     | "the extract would overwrite your table"
  extract_is_published | "the extract would overwrite the published file"
  extract_link         | "the extract's name is a link to another file"
  published_link       | "the published file's name is a broken link, which could lead to the extract"
}

pub Refusal is Shown {
  fn text(self) -> LogLine { @message }
}

// An export would replace this table of hers.
pub data OtherTable { name: Text }

pub OtherTable is Shown {
  fn text(self) -> LogLine {
    system.unquoted_line(
      "{@name} looks like one of your tables, since it has a mark, a setting or a declaration"
    )
  }
}

pub fn Files.load(self) -> Sheet {
  @check_distinct()
  sheet_reader.parse(io.read_text(@source))
}

pub fn Files.save(self, sheet: Sheet) {
  // The hidden counts go back only to the file that they came from.
  claim before Snapshot.replace_if_unchanged(_, path, contents, mode) {
    path == @source and contents == sheet_writer.to_csv(sheet).bytes and mode == 0o600
  }

  claim before Snapshot.replace_if_unchanged(_, _, _, _) { were_found_distinct(self) }
  claim never uses files except [files.read, Snapshot.replace_if_unchanged]
  claim if succeeds { Snapshot.replace_if_unchanged returned _ }

  @check_distinct()

  // The mode is only for a new file. One call decides which this is, since the file could be moved
  // between a look and a save.
  file_changes.snapshot(@source)
    .replace_if_unchanged(@source, sheet_writer.to_csv(sheet), mode: owner_only)
}

// Whether a save would lose, or an export miss, an edit that was made elsewhere, as in a
// spreadsheet.
pub fn Files.has_changed_from(self, saved: Sheet) -> Bool {
  contents = io.read(@source) catch io.Error { reason: :missing, .. } { return false }
  text = contents.utf8() else return true
  current = sheet_reader.parse(text) catch _ { return true }
  current != saved
}

pub fn Files.export(self, sheet: Sheet, release: Release) {
  require release.is_in(sheet)
  claim before io.save(path, contents, _) {
    is_releasable(sheet) and match release {
      :whole_table =>
        path == @published and publish.to_csv(sheet) is some(text) and contents == text.bytes
      :extract(subtotal) => Files.extract_path(self, sheet.row_names[subtotal]) returned path
        and publish.extract_csv(sheet, subtotal) is some(text)
        and contents == text.bytes
    }
  }

  claim before io.save(path, _, _) {
    match release {
      :whole_table => were_found_distinct(self)
      :extract(_) => io.is_same_file(path, @source) returned false
        and io.is_same_file(path, @published) returned false
    }
  }

  claim before io.save(path, _, _) { check_not_a_table(path) returned _ }
  claim never uses files except [files.read, io.save]
  claim if succeeds { io.save returned _ }
  claim (fails Refusal.blocked) == not is_releasable(sheet)

  file = match release {
    :whole_table => publish.to_csv(sheet)
    :extract(subtotal) => publish.extract_csv(sheet, subtotal)
  }

  contents = file else fail Refusal.blocked
  io.save(@check_destination(sheet, release), contents)
}

// Returns the file that the release goes to. It fails if she mustn't replace what's there, even
// with a yes.
pub fn Files.check_destination(self, sheet: Sheet, release: Release) -> Path {
  path = match release {
    :whole_table => @published
    :extract(subtotal) => @extract_path(sheet.row_names[subtotal])
  }

  @check_distinct()
  if release is :extract(_) { @check_apart(path) }
  check_not_a_table(path)
  path
}

// The name comes from her table, but it's a single name, and so can't lead out of the folder.
fn Files.extract_path(self, subtotal_name: Str) -> Path {
  published = @published.name() else fail Refusal.no_name
  name = extract_name.of(system.decode_file_name(published.bytes), subtotal_name)
  "{@published_folder}/{name}"
}

pub fn exists(path: Path) -> Bool { io.exists(path) }

// Whether there's a published file that isn't what an export would write now.
pub fn Files.published_differs(self, sheet: Sheet) -> Bool {
  differs(@published, contents => publish.matches_table(sheet, contents))
}

// Lists the file of each subtotal whose extract isn't what it would be now. A file that several
// share may be any one's.
pub fn Files.differing_extracts(self, sheet: Sheet) -> List<Path> {
  var extracts = List<(Size, Path)>()
  for row in sheet.grid.outline.subtotals() {
    extracts.push((row, @extract_path(sheet.row_names[row])))
  }

  sharers = extracts.group_by(((_, path)) => path.display())

  // A link isn't read, since one that leads out of the folder is denied, and logged over the
  // screen.
  extracts
    .map(((_, path)) => path)
    .filter(
      path => (is_link(path) catch _ { false }) or differs(path, contents => {
        sharers[path.display()].any(((row, _)) => publish.matches_extract(sheet, row, contents))
      })
    )
}

// A file that can't be read differs. One that's missing doesn't, even if its name is too long.
fn differs(path: Path, is_expected: fn([u8]) -> Bool) -> Bool {
  is_there = io.exists(path) catch e { e.reason != :invalid }
  contents = (read_if_file(path) catch _ { none }) else return is_there
  not is_expected(contents)
}

// Reading a pipe or a device could take forever.
fn read_if_file(path: Path) -> List<u8>? {
  if io.stat(path)?.kind == :file { io.read(path) } else { none }
}

// The check at the start isn't enough, since a link may be made while the table is open.
spec fn were_found_distinct(paths: Files) -> Bool {
  last io.is_same_file(first, second) returned false
    and first == paths.source
    and second == paths.published
}

fn Files.check_distinct(self) {
  if io.is_same_file(@source, @published) { fail Refusal.same_file }
  if io.stat(@source) is not none { return }

  // A missing file is the same as no other, yet writing it could make one that has both names.
  if is_broken_link(@source) or is_broken_link(@published) { fail Refusal.broken_link }
  if io.is_within(@source, @published) { fail Refusal.same_file }
}

// An extract's name mustn't lead to her table, the published file or any other.
fn Files.check_apart(self, extract: Path) {
  if is_broken_link(@published) { fail Refusal.published_link }
  if would_overwrite(extract, @source) { fail Refusal.extract_is_table }
  if would_overwrite(extract, @published) { fail Refusal.extract_is_published }

  // io.save would refuse this too, but it logs why over the screen.
  if is_link(extract) { fail Refusal.extract_link }
}

// This also fails if the file can't be read, since it could then be a table.
fn check_not_a_table(path: Path) {
  contents = read_if_file(path) else return
  if contents.utf8() is some(text) and sheet_reader.is_working_table(text) {
    fail OtherTable { name: path.display() }
  }
}

// A file that's missing can only be known by its name.
fn would_overwrite(path: Path, other: Path) -> Bool {
  io.is_same_file(path, other) or io.is_within(path, other)
}

fn is_broken_link(path: Path) -> Bool { io.exists(path) and io.stat(path) is none }

fn is_link(path: Path) -> Bool { file_details.metadata(path, follow: false)?.kind == :link }
