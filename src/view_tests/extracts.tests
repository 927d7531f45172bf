// What x writes.
import system { FakeDisk }
import /src/samples { file_of, south_island, top_of_the_south, west_coast_extract }
import /src/view { Desk, down, lines_in, right }

with Fs, Disk, FileInfo, FileControl = FakeDisk.new()

test "x writes the extract of the table on the screen, and no other file" {
  var desk = Desk.opening(file_of(top_of_the_south))
  text = desk.read_after("a" + down + down + "x")
  expect text.contains("Exported to ./out-Top-of-the-South.csv.") and text.contains("(unsaved)")
  expect lines_in("out-Top-of-the-South.csv")
    == "Region,Farms,Mines,Total / Nelson,S,S,32 / Tasman,S,S,90 / Total,42,80,122"
  expect Fs.files.size == 2 and Fs.files["table.csv"] == file_of(top_of_the_south)
  expect desk.read_after("?").contains("x Export an extract")
}

test "an extract keeps the subtotals within it, and an ordinary row has none" {
  var desk = Desk.opening(file_of(south_island))
  _ = desk.press("x")
  expect lines_in("out-South-Island.csv")
    == "Area,Farms,Mines,Total / Nelson,20,30,50 / Buller,30,50,80 / Grey,60,70,130 / West Coast,90,120,210 / Total,110,150,260"
  expect desk.read_after(down + down + "x").contains("move to a subtotal") and Fs.files.size == 2
  _ = desk.press(down + down + right + "x")
  expect lines_in("out-West-Coast.csv") == west_coast_extract
}

test "a subtotal's hidden cells stay hidden in its extract" {
  var desk = Desk.opening(file_of(top_of_the_south))
  _ = desk.press(down + down + " " + right + " x")
  expect lines_in("out-Top-of-the-South.csv")
    == "Region,Farms,Mines,Total / Nelson,S,S,32 / Tasman,40,50,90 / Total,S,S,122"
}
