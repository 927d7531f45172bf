// Declared subtotals: how they look, how they follow an edit, and what they give away.
import io
import system { FakeDisk }
import /src/samples { file_of, grid_of, top_of_the_south }
import /src/view { Desk, down, page_down, right }

with Fs, Disk, FileInfo, FileControl = FakeDisk.new()

test "a subtotal has a sign before its name, which the help explains, and its details say so" {
  var desk = Desk.opening(file_of(top_of_the_south))
  expect desk.read_after("").contains("90 =Top of the South 42 80 122 Otago")
  expect not desk.read_after(down).contains("subtotal")
  expect desk.read_after(down).contains("Top of the South, Farms: 42 (subtotal, shown)")
  expect desk.read_after("!").contains("Top of the South, Farms: 42 (subtotal, flagged, hidden)")
  expect desk.read_after("?")
    .contains("=Name A subtotal: this row is the sum of the rows declared for it")
}

test "a subtotal follows a typed count, but can't be typed over" {
  var desk = Desk.opening(file_of(top_of_the_south))
  text = desk.read_after(down + "\r45\r")
  expect text.contains("South 47 80 127") and text.contains("Total 114 158 272")
  expect desk.read_after("u").contains("South 42 80 122") and desk.is_saved()
  expect desk.read_after("\r0\rs").contains("South 2× 80+ 82")
  expect desk.read_after(down + "\r").contains("This subtotal is a sum.")
  expect desk.read_after("9\r").contains("South 2× 80+ 82") and desk.is_saved()
}

test "the cursor can't reach a subtotal while a count is being typed" {
  var desk = Desk.opening(file_of(top_of_the_south))
  expect desk.read_after(down + "\r" + each(down, page_down) + "45\r").contains("Tasman 45+")
}

test "a subtotal's cells can be hidden, exported and saved" {
  var desk = Desk.opening(file_of(top_of_the_south))
  ranges = "Nelson 0–9 23–32 32 Tasman 40 50 90 =Top of the South 40–49 73–82 122"
  text = desk.read_after(down + down + " " + right + " ")
  expect text.contains(ranges) and text.contains("Ready to export")

  _ = desk.press("es")
  expect desk.published().contains("Tasman,40,50,90 / Top of the South,S,S,122")
  saved = io.read_text("table.csv")
  expect saved.lines().has("Top of the South,42*,80*,122")
    and saved.lines().has("#subtotal,Top of the South,Nelson,Tasman")
  var reopened = Desk.opening(saved)
  expect reopened.read_after("").contains(ranges)
}

test "a subtotal on show gives cells away, and ordinary cells are hidden to protect them" {
  var desk = Desk.opening(file_of(top_of_the_south))
  expect desk.read_after("").contains(
    "Nelson 2–2× 30–30× 32 Tasman 40+ 50+ 90 =Top of the South 42 80 122 Otago 7–7× 8–8× 15 Southland 60+ 70+"
  )
  expect desk.read_after("e").contains("Not exported") and not Fs.files.has("out.csv")
  text = desk.read_after("ae")
  expect text.contains("Nelson 0–32 ") and text.contains("Otago 0–15 ")
  expect desk.published()
    == "Region,Farms,Mines,Total / Nelson,S,S,32 / Tasman,S,S,90 / Top of the South,42,80,122 / Otago,S,S,15 / Southland,S,S,130 / Total,109,158,267"
}

test "a small subtotal is hidden, and so is another that's needed to protect it" {
  var desk = Desk.opening(
    file_of(
      "Region,Farms,Mines,Total / Buller,20,1,21 / Grey,30,1,31 / West Coast,50,2,52 / Otago,60,70,130 / Total,110,72,182 / #subtotal,West Coast,Buller,Grey"
    )
  )
  _ = desk.press("h")
  expect desk.editor().grid() == grid_of("20 1* / 30 1* / 50 2* = 0 1 / 60 70")
  expect desk.read_after("a").contains(
    "Buller 0–21 0–21 21 Grey 0–31 0–31 31 =West Coast 0–52 0–52 52 Otago 58–110 20–72 130"
  )
}

test "the ranges allow for nested subtotals, above their rows or below" {
  var desk = Desk.opening(
    file_of(
      "Area,Farms,Mines,Total / Total South Island,102,150,252 / Nelson City,2*,30*,32 / Nelson Region,2*,30*,32 / Buller,40*,50*,90 / Grey,60,70,130 / West Coast,100*,120*,220 / Auckland,7,8,15 / Total,109,158,267 / #subtotal,Total South Island,Nelson City,West Coast / #subtotal,Nelson Region,Nelson City,Nelson City / #subtotal,West Coast,Buller,Grey"
    )
  )
  text = desk.read_after("")
  expect text.contains("Ready to export")
    and text.contains(
      "=Total South Island 102 150 252 Nelson City 0–32 0–32 32 =Nelson Region 0–32 0–32 32 Buller 10–42 48–80 90 Grey 60 70 130 =West Coast 70–102 "
    )
  _ = desk.press("e")
  expect desk.published().starts_with("Area,Farms,Mines,Total / Total South Island,102,150,252 / ")
  expect desk.read_after(down.repeat(5) + " ").contains(
    "City 2–2× 30–30× 32 =Nelson Region 2–2× 30–30× 32 Buller 40–40× 50–50× 90 Grey 60 70 130 =West Coast 100+ 120–120× 220"
  )
}

test "no hiding can protect a subtotal of every row" {
  var desk = Desk.opening(
    file_of(
      "Region,Farms,Mines,Total / Nelson,20,30,50 / Tasman,40,50,90 / Top of the South,60!,80,140 / Total,60,80,140 / #subtotal,Top of the South,Nelson,Tasman"
    )
  )
  text = desk.read_after("n")
  expect text.contains("South 60–60×") and text.contains("exactly 60. No hiding can fix that")
  expect desk.read_after("ae").contains("Not exported") and not Fs.files.has("out.csv")
}

const businesses: [u8] = embed "../../sample/businesses.csv"

test "the islands give away the sample's mines, until ordinary cells are hidden" {
  north = "North Island,43420,422,17200,1061,57585,29089,5961,28074,182812"
  south = "South Island,21315,332,5651,453,17335,8146,853,7972,62057"
  file = businesses.utf8_lossy()
    .replace("\nTasman", "\n{north}\nTasman")
    .replace("\nTotal", "\n{south}\nTotal")
    .replace("1398,2,161,9,", "1398,2*,161,9*,")
    .replace("214,4,281,11,", "214,4*,281,11*,")
  var desk = Desk.opening(
    file + "#subtotal,North Island,Northland,Wellington\n#subtotal,South Island,Tasman,Southland",
    size: (120, 40),
  )
  text = desk.read_after("")
  expect text.contains("Gisborne 1398 2–2× 161 9–9×")
    and text.contains("Nelson 214 4–4× 281 11–11×")
  expect desk.read_after("a").contains("Ready to export")
  _ = desk.press("e")
  expect desk.published().contains(" / {north} / ") and desk.published().contains(" / {south} / ")
}
