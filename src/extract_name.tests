test "only a final .csv is dropped from the published file's name" {
  expect of("p.csv", "Otago") == "p-Otago.csv"
  expect of("p", "Otago") == "p-Otago.csv"
  expect of("2027.1.txt", "Otago") == "2027.1.txt-Otago.csv"
  expect of("my p.csv.csv", "Otago") == "my p.csv-Otago.csv"
}

test "surrounding spaces are dropped, and each run of other characters is one dash" {
  expect of("p.csv", " Top of  the South\u{a0}") == "p-Top-of-the-South.csv"
  expect of("p.csv", "Area 51 - north_east") == "p-Area-51-north-east.csv"
  expect of("p.csv", "Otago (all)") == "p-Otago-all-.csv"
  expect of("p.csv", "/../../etc") == "p--etc.csv"
  expect of("p.csv", "**") == "p--.csv"
}

test "a macron is kept, however it's stored" {
  name = each("Tair\u{101}whiti", "Taira\u{304}whiti")
  expect of("p.csv", name) == "p-{name}.csv"
  expect of("p.csv", "A \u{304}B") == "p-A-B.csv"
}

test "a subtotal's name can't add a folder, an extension or a control character" (name: Text) {
  expect with_dashes(name).bytes
    .all(byte => byte > 127 or byte.is_letter() or byte.is_digit() or byte == '-')
}
