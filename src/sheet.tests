fn names_and_wishes(text: Str) -> List<Text> {
  read(text, ["name", "wishes"]).rows
    .map(row => "{row.number} {row.cell("name")}: {row.items("wishes").join("+")}")
}

fn refusal(bytes: [u8]) -> Text {
  _ = read(bytes, ["name", "wishes"]) catch e { return "{e.all[0].row}: {e.all[0].message}" }
  "accepted"
}

test "reads what spreadsheets write" {
  text = each(
    "name,wishes\nAsha Juma,Neema;Rehema\n",
    "\u{feff}Name , WISHES\r\n  Asha   Juma , Neema ; Rehema ;\r\n,\r\n",
    "name;wishes\nAsha Juma;\"Neema;Rehema\"",
    "wishes,phone,name,\nNeema;Rehema,0700,Asha Juma,\n",
    "name,wishes,phone\nAsha Juma,Neema;Rehema,,,\n",
  )
  expect names_and_wishes(text) == ["2 Asha Juma: Neema+Rehema"]
}

expect names_and_wishes("name,wishes\n\nAsha\n") == ["3 Asha: "]
expect key("  ASHA   Juma") == key("Asha Juma")

test "refuses a sheet that could be misread" {
  expect refusal("") == "1: the file is empty, but needs the headings name, wishes"
  expect refusal("name,wish\n") == "1: no column is headed \"wishes\""
  expect refusal("name,wishes,Wishes\n") == "1: more than one column is headed \"wishes\""
  expect refusal(each("name,wishes\nAsha,Neema,Rehema", "name,wishes,\nAsha,Neema,Rehema"))
    == "2: a cell has no heading: put ; between the items of a list, not a comma"
  expect refusal("name,wishes,phone\nAsha,Neema,Rehema,")
    == "2: the row has more cells than there are headings: put ; between the items of a list, not a comma"
  expect refusal([0xff, 0xfe]) == "1: the file isn't UTF-8 text: save it as \"CSV UTF-8\""
  expect refusal("name,wishes\n\"Asha,Neema\n").starts_with("2: ")
}

test "a label can't hold a terminal's control codes" {
  row = read("name\nAsha\u{1b}[2J\n", ["name"]).rows[0]
  expect row.label("name") fails BadRow { .. }
}
