// These tests run the real main on a fake terminal. Time is simulated, so waiting takes no time.
import sockets { FakeSignals }
import system { FakeDisk, FakeEnv, FakeLog, FakeStdin, FakeStdout }
import unix { FakeTerminal }
import ./samples { file_of, one_region, south_island, top_of_the_south }

const table_text = "Region,Mining,Retail,Total\nGisborne,2,10,12\nOtago,7,20,27\nTotal,9,30,39\n"

fn disk_with_table() -> FakeDisk {
  var disk = FakeDisk.new()
  disk.files["table.csv"] = copy table_text.bytes
  disk
}

with Env = FakeEnv { vars: Map(), arguments: ["table.csv", "out.csv"] },
  Fs, Disk, FileInfo, FileControl = disk_with_table(),
  Log = FakeLog.new(),
  Signals = FakeSignals.new(),
  Stdin = FakeStdin { input: [], stays_open: true },
  Stdout, Console = FakeStdout.new(),
  Terminal = FakeTerminal.new()

test "q quits, and the terminal is put back" {
  // If the q were lost, the program would rightly keep running.
  run_as_written()
  Stdin.after(1s, "+")
  Stdin.after(2s, "q")
  expect main() == 0 and Terminal.mode is :normal
  expect Stdout.out.contains("Gisborne")
}

test "Ctrl-C isn't a success" {
  run_as_written()
  Stdin.after(1s, "\x03")
  expect main() == 130
}

test "the terminal is put back after SIGTERM" {
  run_as_written()  // If the signal were lost, the program would rightly keep running.
  Signals.after(1s, :term)
  _ = main()
  expect Terminal.mode is :normal and Signals.exit_signal == :term
}

test "it says so if there's no terminal" {
  Terminal.attached = false
  expect main() == 1 and Log.lines.any(line => line.contains("can't use the terminal"))
}

test "it says what's wrong with a table that it can't read" {
  run_as_written()
  Fs.files["table.csv"] = copy "Region,Mining\nOtago,few".bytes
  expect main() == 1
  expect Log.lines
    == ["hidden-cells: can't open the table: Otago, Mining: expected a whole count, in digits only"]
}

test "an export writes the published file, and leaves the table alone" {
  run_as_written()
  Stdin.after(1s, "ae")
  Stdin.after(2s, "qy")
  expect main() == 0 and Fs.files["table.csv"] == table_text
  expect Fs.files["out.csv"]
    == "\u{feff}Region,Mining,Retail,Total\r\nGisborne,S,S,12\r\nOtago,S,S,27\r\nTotal,9,30,39\r\n"
}

test "the table can't be its own published file" {
  run_as_written()
  Env.arguments = ["table.csv", "./table.csv"]
  expect main() == 1 and Log.lines.any(line => line.contains("have to be different files"))
}

test "a table without both its totals isn't opened" {
  run_as_written()
  (lines, missing) = each(
    (
      "Region,Farms,Mines / Nelson,2*,30* / Otago,7*,8* / Tasman,40,50 / Southland,60,70 / Top of the South,42,80",
      "row and column are",
    ),
    ("Nelson,2,30 / Otago,40,50 / Tasman,60,70", "row and column are"),
    ("Nelson,2*,30*,32 / Tasman,40*,50*,90 / Otago,60,70,130 / Total,102,150,252", "column is"),
    ("Farms,Mines,Total / 2*,30*,32 / 40*,50*,90 / 60,70,130 / 102,150,252", "row is"),
    ("Region,Farms,Mines,Total / Nelson,2*,30*,32 / Tasman,40*,50*,90 / Otago,60,70,130", "row is"),
    (
      "Region,Farms,Mines / Nelson,2*,30* / Tasman,40*,50* / Otago,60,70 / Total,102,150",
      "column is",
    ),
  )
  Fs.files["table.csv"] = lines.replace(" / ", "\n").into_bytes()
  Stdin.after(1s, "q")
  expect main() == 1

  // With no header, the column of totals is named for its first number.
  hint = if lines.starts_with("Nelson,2*") {
    ". 32 is the sum of other columns, so it's a possible subtotal to remove"
  } else {
    ""
  }

  expect Log.lines == [
    "hidden-cells: can't open the table: the Total {missing} missing. Take the totals from the source data, since adding up the lines would count any subtotal twice{hint}",
  ]
}

test "a table isn't opened while its subtotal is declared wrongly, or not at all" {
  run_as_written()
  (line, message) = each(
    (
      "#subtotal,Top of the South,Nelsen,Tasman",
      "subtotal Top of the South: no row before the Total row is named Nelsen",
    ),
    (
      "",
      `Total, Farms: expected the total 151, but found "109". Top of the South is the sum of other rows, so it's a possible subtotal to remove, or to declare with a #subtotal line`,
    ),
  )
  Fs.files["table.csv"] = file_of(top_of_the_south.cut('#').0 + line).into_bytes()
  expect main() == 1 and Log.lines == ["hidden-cells: can't open the table: {message}"]
}

test "an extract goes beside the published file, under its subtotal's name" {
  run_as_written()
  Env.arguments = ["table.csv", "out/2027.csv"]
  io.make_folders("out")
  io.save("table.csv", file_of(south_island.replace("West Coast", "Hawke's Bay/Tairāwhiti")))
  Stdin.after(1s, "\x1b[B".repeat(4) + "x")
  Stdin.after(2s, "q")
  expect main() == 0 and Fs.files.size == 2
  expect Fs.files["out/2027-Hawke-s-Bay-Tairāwhiti.csv"]
    == "\u{feff}Area,Farms,Mines,Total\r\nBuller,30,50,80\r\nGrey,60,70,130\r\nTotal,90,120,210\r\n"
}

test "an extract's name keeps a .CSV that's in capitals" {
  run_as_written()
  Env.arguments = ["table.csv", "P.CSV"]
  io.save("table.csv", file_of(one_region))
  Stdin.after(1s, "\x1b[B".repeat(2) + "x")
  Stdin.after(2s, "q")
  expect main() == 0 and Fs.files.size == 2
  expect Fs.files["P.CSV-Reg.csv"]
    == "\u{feff}R,A,B,Total\r\nX,7,30,37\r\nY,40,50,90\r\nTotal,47,80,127\r\n"
}

test "two Ctrl-Cs that wait behind a change lose nothing" {
  run_as_written()
  Stdin.after(1s, "!m15\r\x03\x03")
  Stdin.after(2s, "nsq")
  expect main() == 0
  expect Fs.files["table.csv"].contains("Gisborne,2!")
    and Fs.files["table.csv"].contains("#margin,15")
}
