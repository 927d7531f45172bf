// Runs a save and an export on a disk that fails, in a program that may crash at any moment.
import file_details
import sim
import system { FakeDisk }
import tasks
import ./samples { grid_of, sheet_of }

fn unmarked() -> Sheet { sheet_of(grid_of("2 10 / 7 20")) }
fn marked() -> Sheet { sheet_of(grid_of("2* 10* / 7* 20*")) }
fn with_subtotal() -> Sheet { sheet_of(grid_of("2* 10* / 7* 20* / 9 30 = 0 1")) }

fn usual_paths() -> Files {
  Files { source: "table.csv", published: "out.csv", published_folder: "." }
}

fn disk_with_table() -> FakeDisk {
  var disk = FakeDisk.new()
  disk.files["table.csv"] = sheet_writer.to_csv(unmarked()).into_bytes()
  disk
}

with Fs, Disk, FileInfo, FileControl = disk_with_table()

fn is_one_of(name: Str, versions: [Text?]) -> Bool {
  versions.has(Fs.files.get(name)?.utf8_lossy())
}

test "neither file is ever left half written" {
  paths = usual_paths()
  sheet = marked()
  tables: List<Text?> = [sheet_writer.to_csv(unmarked()), sheet_writer.to_csv(sheet)]
  releases = [none, publish.to_csv(sheet)]
  always(
    () => is_one_of("table.csv", tables) and is_one_of("out.csv", releases),
    () => {
      simulate(() => sim.with_crashes(() => {
        paths.save(sheet) catch _ {}
        paths.export(sheet, :whole_table) catch _ {}
      }))

      Disk.restart(Sim.below(9))
    },
  )
}

test "a link that's made after loading can't send either file to the other" {
  paths = usual_paths()
  expect paths.load() == unmarked()
  file_details.make_symlink("table.csv", "out.csv")
  expect paths.export(marked(), :whole_table) fails Refusal.same_file
  expect paths.save(marked()) fails Refusal.same_file
  expect Fs.files["table.csv"] == sheet_writer.to_csv(unmarked())
}

test "a file that isn't text counts as another program's edit, but a missing one doesn't" {
  paths = usual_paths()
  expect not paths.has_changed_from(unmarked()) and paths.has_changed_from(marked())
  io.save(paths.source, [0xff])
  expect paths.has_changed_from(unmarked())
  io.remove(paths.source)
  expect not paths.has_changed_from(unmarked())
}

test "a save can't reach the published file once the table's file has gone" {
  paths = usual_paths()
  io.remove(paths.source)
  file_details.make_symlink("table.csv", "out.csv")
  paths.save(marked()) catch _ {}
  expect io.stat(paths.published) is none
}

type Link = none_made | to_table | to_published | through_third | both_to_third | folder

test "however the names are linked, neither file is written under the other's name" {
  paths = Files { source: "own/t.csv", published: "web/t.csv", published_folder: "web" }
  (link, has_table) = (each(Link.all), each(true, false))
  io.make_folders("own")
  if link != :folder { io.make_folders("web") }
  match link {
    :none_made => {}
    :to_table => file_details.make_symlink("../own/t.csv", paths.published)
    :to_published => file_details.make_symlink("../web/t.csv", paths.source)
    :through_third => {
      file_details.make_symlink("own/t.csv", "third")
      file_details.make_symlink("../third", paths.published)
    }
    :both_to_third => {
      file_details.make_symlink("../third", paths.source)
      file_details.make_symlink("../third", paths.published)
    }
    :folder => file_details.make_symlink("own", "web")
  }

  if has_table { io.save(paths.source, "earlier") }
  is_saving = each(true, false)
  (written, other) = if is_saving {
    (paths.source, paths.published)
  } else {
    (paths.published, paths.source)
  }

  before = io.read_text(other) catch io.Error { reason: :missing, .. } { "" }
  {
    if is_saving { paths.save(marked()) } else { paths.export(marked(), :whole_table) }
  } catch Refusal(_) {}

  expect (io.read_text(other) catch io.Error { reason: :missing, .. } { "" }) == before
  if link == :none_made {
    expect io.read_text(written).contains(if is_saving { "2*" } else { "S" })
  }
}

// Returns the mode of each file that has hidden counts, even one that a crash has left behind.
fn modes_of_secrets() -> List<Int> {
  names = Fs.files.keys().filter(name => Fs.files[name].contains("2*"))
  names.filter_map(name => file_details.metadata("./{name}", follow: true)?.mode)
}

test "a save lets no more people read the hidden counts, wherever it's cut short" {
  paths = usual_paths()
  (mode, has_gone) = (each(0o600, 0o640, 0o664), each(true, false))
  Fs.default_umask = each(0, 0o022, 0o077)
  file_details.chmod(paths.source, mode)
  if has_gone { io.remove(paths.source) }
  allowed = if has_gone { 0o600 } else { mode }

  Disk.power_loss_after = each(-1..12)
  var is_saved = true
  paths.save(marked()) catch _ { is_saved = false }
  Disk.restart(each(0..4))
  expect modes_of_secrets().all(found => found & ~allowed == 0)
  if is_saved { expect modes_of_secrets() == [allowed] }
}

test "a private table stays private if it's moved in the middle of a save" {
  paths = usual_paths()
  file_details.chmod(paths.source, 0o600)
  simulate(() => {
    _ = tasks.map([true, false], is_saver => {
      {
        if is_saver { paths.save(marked()) } else { io.rename("table.csv", "moved.csv") }
      } catch _ {}
    })
  })

  expect modes_of_secrets().all(mode => mode == 0o600)
}

test "a save that was cut short doesn't stop the next, even on a disk with no locks" {
  paths = usual_paths()
  Fs.has_flock = each(true, false)
  Disk.power_loss_after = each(0..12)
  paths.save(marked()) catch _ {}
  Disk.restart(each(0..4))
  Disk.power_loss_after = -1
  paths.save(marked())
  expect paths.load() == marked()
}

test "an extract is never left half written, and never touches the other two files" {
  sheet = with_subtotal()
  extracts = [none, publish.extract_csv(sheet, 2)]
  tables: List<Text?> = [sheet_writer.to_csv(unmarked())]
  always(
    () => is_one_of("out-R3.csv", extracts)
      and is_one_of("table.csv", tables)
      and not Fs.files.has("out.csv"),
    () => {
      simulate(() => sim.with_crashes(() => {
        usual_paths().export(sheet, :extract(2)) catch _ {}
      }))

      Disk.restart(Sim.below(9))
    },
  )
}

test "an extract can't take the table's name, even if that file has gone" {
  io.make_folders("own")
  file_details.make_symlink(".", "here")
  sources: List<Path> = ["out-R3.csv", "own/../out-R3.csv", "here/out-R3.csv"]
  paths = Files { ..usual_paths(), source: sources[each(0..3)] }
  if each(true, false) { io.rename("table.csv", paths.source) }
  before = copy Fs.files
  expect paths.export(with_subtotal(), :extract(2)) fails Refusal.extract_is_table
  expect Fs.files == before
}

type ExtractLink = from_extract | to_extract | to_extract_through_third | hard

test "however an extract's name is linked, it changes neither of the other two files" {
  paths = usual_paths()
  io.save(paths.published, "earlier")
  (other, link, has_gone) =
    ([paths.source, paths.published][each(0, 1)], each(ExtractLink.all), each(true, false))
  match link {
    :from_extract => file_details.make_symlink(other, "out-R3.csv")
    :to_extract => {
      io.rename(other, "out-R3.csv")
      file_details.make_symlink("out-R3.csv", other)
    }
    :to_extract_through_third => {
      io.rename(other, "out-R3.csv")
      file_details.make_symlink("out-R3.csv", "third")
      file_details.make_symlink("third", other)
    }
    :hard if has_gone => return
    :hard => file_details.make_hard_link(other, "out-R3.csv")
  }

  if has_gone {
    io.remove(if link == :from_extract { other } else { "out-R3.csv" })
  }

  before = copy Fs.files
  expect paths.export(with_subtotal(), :extract(2)) fails Refusal(_)
  expect Fs.files == before
}

test "an extract doesn't follow a link to some other file" {
  io.save("notes.txt", "mine")
  file_details.make_symlink("notes.txt", "out-R3.csv")
  expect usual_paths().export(with_subtotal(), :extract(2)) fails Refusal.extract_link
  expect Fs.files["notes.txt"] == "mine"
}
