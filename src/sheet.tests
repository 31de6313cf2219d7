import ./apart
import ./beds_sheet
import ./hostel { Building, Hostel }
import ./pupils_sheet
import ./samples { hostel_of, mistakes_of, stray_quote }

const two_columns = Columns { required: ["name", "wishes"] }

fn names_and_wishes(text: Str) -> List<Text> {
  read(text, two_columns).rows
    .map(row => "{row.number} {row.cell("name")}: {row.items("wishes").join("+")}")
}

fn mistakes(bytes: [u8]) -> List<Text> { mistakes_of(() => read(bytes, two_columns)) }

test "reads what spreadsheets write" {
  text = each(
    "name,wishes\nAsha Juma,Neema;Rehema\n",
    "\u{feff}Name , WISHES\r\n  Asha   Juma , Neema ; Rehema ;\r\n,\r\n",
    "name;wishes\nAsha Juma;\"Neema;Rehema\"",
    "wishes,phone,name,\nNeema;Rehema,0700,Asha Juma,\n",
    "name,wishes,phone\nAsha Juma,Neema;Rehema,,,\n",
  )
  expect names_and_wishes(text) == ["2 Asha Juma: Neema+Rehema"]
}

expect names_and_wishes("name,wishes\n\nAsha\n") == ["3 Asha: "]
expect key("  ASHA   Juma") == key("Asha Juma")
expect index(["Asha", "Zuri", "ASHA"]).get(key("asha")) == 0

test "refuses a sheet that could be misread" {
  expect mistakes("") == ["1: the file is empty, but needs the headings name, wishes"]
  expect mistakes("name,wish\n") == ["1: no column is headed \"wishes\""]
  expect mistakes("name,wishes,Wishes\n") == ["1: more than one column is headed \"wishes\""]
  expect mistakes(each("name,wishes\nAsha,Neema,Rehema", "name,wishes,\nAsha,Neema,Rehema"))
    == ["2: a cell has no heading: put ; between the items of a list, not a comma"]
  expect mistakes("name,wishes,phone\nAsha,Neema,Rehema,") == [
    "2: the row has more cells than there are headings: put ; between the items of a list, not a comma",
  ]
  expect mistakes([0xff, 0xfe]) == ["1: the file isn't UTF-8 text: save it as \"CSV UTF-8\""]
  expect mistakes("name,wishes\n\"Asha,Neema\n") == ["2: a quote isn't closed"]
}

test "a label can't hold a terminal's control codes" {
  row = read("name\nAsha\u{1b}[2J\n", Columns { required: ["name"] }).rows[0]
  expect row.label("name") fails BadRow { .. }
}

type SheetName = beds | pupils | requests

// Each has three rows, and begins and ends with a column in which anything may be written.
table three_rows(which: SheetName) -> Str {
  :beds     => "#x,room,floor,bed,bunk,#y\n,A,0,1,low,\na,A,0,2,low,b\n,A,0,3,low,"
  :pupils   => "#x,name,year,role,study,needs,wishes,room,bed,#y\n,A,1,,,,,,,\na,B,1,,,,,,,b\n,C,1,,,,,,,"
  :requests => "note,pupil,apart from,\n,A,B,\n#,A,C,\n,B,C,"
}

// How many beds, girls or requests the sheet gives, or none if it's refused.
fn count_in(which: SheetName, text: Str) -> Size? {
  match which {
    :beds => beds_sheet.read(text).beds.size
    :pupils => pupils_sheet.read(text, Building()).pupils.size
    :requests => apart.read(text, hostel_of("lll", ["A,1", "B,1", "C,1"])).pairs.size
  } catch _ {
    none
  }
}

test "wherever two quote marks are typed, every row is read or the sheet is refused" {
  which = each(SheetName.all)
  text = three_rows(which).replace(",", each(",", ";", "\t")).replace("\n", each("\n", "\r\n"))
  expect count_in(which, text) == 3
  for first in 0..=text.size {
    for second in first..=text.size {
      typed = "{text[..first]}\"{text[first..second]}\"{text[second..]}"
      expect (typed, count_in(which, typed) else 3) == (typed, 3)
    }
  }
}

// The row that's named is the spreadsheet's: a blank line counts, and a line break in a cell
// doesn't.
test "a cell is refused if it has both a line break and the sheet's separator, and not otherwise" {
  separator = each(",", ";", "\t", "|")
  mark = each(",", ";", "\t", "|", "")
  line_break = each("\n", "\r\n", "\r", "")
  cell = each("\"a{mark}b{line_break}c\"", "\"{line_break}{mark}\"")
  (layout, row) = each(
    ("?,name,wishes\n,Asha,", 1),
    ("name,wishes,?\nAsha,,", 1),
    ("name,wishes\n?,", 2),
    ("name,wishes,phone\n\"Asha\nJuma\",,\n\nZuri,,?", 4),
  )
  expected: List<Text> = if mark == separator and line_break != "" {
    ["{row}: {stray_quote}"]
  } else {
    []
  }

  expect mistakes(layout.replace(",", separator).replace("?", cell)) == expected
}

test "a heading with a line break is read, if what follows it can't be a row" {
  text = each(
    "name,wishes,\"home\nvillage\",phone\nAsha,,,\nZuri",
    "name,wishes,\"home\nvillage\",\nAsha",
    "\"home\nvillage\",phone,name,wishes",
  )
  expect mistakes(text) == []
  expect pupils_sheet.read(
    "name,year,role,study,needs,wishes,room,bed,\"# home\nvillage\",# phone\nAsha,2",
    Building(),
  ) succeeds
  expect count_in(:requests, "pupil,\"apart\nfrom\",note\nA,B") == 1
}

test "what's in a quoted heading doesn't change the separator" {
  heading = each("\"h\n\"\"y\t\t;\"", "\"a;b;c;d\ne\"", "a;b;c;d,\"e\nf\"")
  expect names_and_wishes("name,wishes,{heading}\nAsha,Zuri,,") == ["2 Asha: Zuri"]
}

// Reads a beds' or a pupils' sheet that has one more column, at either end, or none if it's
// refused.
fn hostel_with_column(which: SheetName, heading: Str, cell: Str, is_first: Bool) -> Hostel? {
  var sheets: [List<Text>; 2] = [
    ["room,floor,bed,bunk", "A,0,1,low"],
    ["name,year,role,study,needs,wishes,room,bed", "Asha,2,,,,,,"],
  ]
  for row, added in ["\"{heading.replace("\"", "\"\"")}\"", "{cell}"] {
    edit line = sheets[Int(which)][row]
    line = if is_first { "{added},{line}" } else { "{line},{added}" }
  }

  pupils_sheet.read(sheets[1].join("\n"), beds_sheet.read(sheets[0].join("\n"))) catch _ { none }
}

test "a column is read, refused or marked with #, whatever its heading" (rest: Text) {
  which = each(SheetName.beds, SheetName.pupils)
  heading = each("", "closed", "fixed room", "Apart from", "note", "#", " # closed") + rest
  cell = each("yes", "A")
  is_first = each(true, false)
  hostel = hostel_with_column(which, heading, cell, is_first) else return
  plain = hostel_with_column(which, "", "", is_first) else panic("the sheets have no mistake")
  is_ignored = hostel.beds == plain.beds and hostel.pupils == plain.pupils
  expect is_ignored == key(csv.unescape_formula(heading)).starts_with("#")
}
