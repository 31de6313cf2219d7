import random
import ./beds_sheet
import ./plan as plans
import ./samples { mistakes_of, requests_of }

fn pupils(rows: Str) -> List<Pupil> {
  building = beds_sheet.read("room,floor,bed,bunk\nTembo,0,1,low\nSimba,1,1,low\nSimba,1,2,high")
  read("name,year,role,study,needs,wishes,room,bed,fixed room,fixed bed\n{rows}", building).pupils
}

fn mistakes(rows: [Text]) -> List<Text> { mistakes_of(() => pupils(rows.join("\n"))) }

test "reads each column" {
  [asha, neema, zuri] = pupils(
    "Asha,4,Senior,19:00-21:00,Low bunk; ground,zuri;NEEMA,simba,2\nNeema,1,new\nZuri,2,,,ground,,Tembo"
  ) else panic("there are three rows")
  expect asha == Pupil {
    name: "Asha",
    year: 4,
    role: :senior,
    study: study.parse(["19:00-21:00"]) else panic("those are hours"),
    needs: Needs { low_bunk: true, ground_floor: true },
    wishes: [2, 1],
    home_room: 1,
    home_bed: 2,
  }

  expect neema.role == :newcomer and neema.needs == Needs {} and neema.home_room is none
  expect zuri.role == :returning and zuri.needs == Needs { ground_floor: true }
  expect zuri.home_room == 0 and zuri.home_bed is none
}

test "reports every cell that can't be read" {
  expect mistakes(["A,one", "B,-1", "C,1,prefect", "D,1,,late", "E,1,,,lower", "F;G,1", ",1"]) == [
    "2: \"year\" should be a number such as 1, not \"one\"",
    "3: \"year\" should be a number such as 1, not \"-1\"",
    "4: \"role\" should be new, senior or blank, not \"prefect\"",
    "5: \"study\" should be hours such as 19:00-21:30, not \"late\"",
    "6: \"needs\" should be low, ground, low;ground or blank, not \"lower\"",
    "7: a name can't have ; in it",
    "8: \"name\" is blank",
  ]
}

test "a name can't begin as a note does" {
  expect mistakes(["Asha #2,1", each("#Zuri,1", "  # Zuri,1", "'#7,1")])
    == ["3: a name can't begin with #"]
}

fn needs_before_a_remark(cells: Str) -> Needs {
  building = beds_sheet.read("room,floor,bed,bunk")
  read(
    "name,year,role,study,wishes,room,bed,needs,# remark\nA,1,,,,,,{cells}",
    building,
  ).pupils[0].needs
}

test "a need that slips into a column of the matron's own is refused, and not lost" {
  expect needs_before_a_remark(each("low,ground", "Ground floor, Low bunk")) fails sheet.Mistakes {
    ..,
  }

  expect needs_before_a_remark("low;ground,low") == Needs { low_bunk: true, ground_floor: true }
  expect needs_before_a_remark("low,a bad knee") == Needs { low_bunk: true }
  expect needs_before_a_remark(",ground") == Needs {}
}

test "a comma in her wishes can't push her needs into a column that isn't read" {
  text = "name,year,role,study,room,bed,wishes,# phone,needs,# remark\nA,2,,,,,B,C,,low,\nB,2\nC,2"
  expect read(text, Building()) fails sheet.Mistakes { .. }
}

test "a need that has slipped isn't hidden by a later column with the same heading" {
  text =
    "name,year,role,study,wishes,room,bed,needs,# remark,# remark\nA,2,,,,,,low,ground,a bad knee"
  expect read(text, Building()) fails sheet.Mistakes { .. }
}

test "a name has to mean exactly one other girl" {
  expect mistakes(["A,1,,,,Z", "B,1,,,,B", "C,1,,,,A;a", "a,2"]) == [
    "2: she wishes for \"Z\", but no pupil has that name",
    "3: she wishes for herself",
    "4: she wishes for a twice",
    "5: a is in row 2 too: tell them apart by a fuller name",
  ]
}

test "a settled girl's bed has to exist, and be hers alone" {
  expect mistakes([
    "A,1,,,,,Chui", "B,1,,,,,,1", "C,1,,,,,Tembo,2", "D,1,,,,,Tembo,1", "E,1,,,,,Tembo,1",
  ])
    == [
      "2: there's no room Chui: if it has closed, blank her room and bed",
      "3: she has a bed but no room",
      "4: room Tembo has no bed 2",
      "6: an earlier row has another girl in this bed",
    ]
}

test "a fixed room and bed are matched like any others" {
  expect pupils("A,1,new,,,,,, simba ,2\nB,2,,,,,Simba,2,TEMBO\nC,2,,,,,Tembo,1")
      .map(pupil => pupil.fix)
    == [Fix { room: 1, bed: 2 }, Fix { room: 0, bed: none }, none]
}

test "a fixed room and bed have to exist" {
  expect mistakes(["A,1,,,,,,,Chui", "B,1,,,,,Simba,1,,1", "C,1,,,,,Simba,2,Tembo,2"]) == [
    "2: there's no room Chui to fix her in",
    "3: she has a fixed bed but no fixed room",
    "4: room Tembo has no bed 2",
  ]
}

test "a fixed column can't be repeated" {
  heading = each("fixed room", "fixed bed")
  text = "name,year,role,study,needs,wishes,room,bed,{heading},{heading.upper_ascii()}"
  expect mistakes_of(() => read(text, Building()))
    == ["1: more than one column is headed \"{heading}\""]
}

test "a fixed room that's called Ground isn't taken for a need that has slipped" {
  building = beds_sheet.read("room,floor,bed,bunk\nGround,0,1,low")
  text = "name,year,role,study,wishes,room,bed,needs,fixed room\nA,1,,,,,,low,Ground"
  expect read(text, building).pupils[0].fix == Fix { room: 0, bed: none }
  expect read(text.replace("low,Ground", "ground,low"), building) fails sheet.Mistakes { .. }
}

test "a plan is written into the sheet, and the rest is left as it was" {
  building = beds_sheet.read("room,floor,bed,bunk\n=A,0,01,low\nB;C,1,2,low")
  text = "\u{feff}Name;year;role;study;needs;wishes;room;bed;# note\r\nAsha;2\r\n\r\nZuri ;3;;;;;=A;01;hi\r\n"
  hostel = read(text, building)
  made = plans.approve(hostel, requests_of(hostel, []), [0, 1]) else panic("that plan is allowed")
  saved = with_plan(text, made)
  expect saved
    == "\u{feff}Name;year;role;study;needs;wishes;room;bed;# note\r\nAsha;2;;;;;\"'=A\";\"'01\"\r\n\r\nZuri ;3;;;;;\"B;C\";2;hi\r\n"
  expect read(saved, building).pupils.map(pupil => pupil.home_bed) == [0, 1]
}

test "whatever the columns, a comma in place of a ; is refused, and loses nothing" {
  var rng = random.new(each(0..300))
  var columns: List<(Text, Text)> = [
    ("year", "2"),
    ("role", ""),
    ("study", "5:00-6:00;19:00-21:00"),
    ("needs", "low;ground"),
    ("wishes", "B;C"),
    ("room", ""),
    ("bed", ""),
  ]
  for _ in 0..rng.below(4) {
    columns.push(("# remark", if rng.chance(0.5) { "ok" } else { "" }))
  }

  rng.shuffle(edit columns)

  titles = columns.map(column => column.0).join(",")
  friend = columns.map(column => if column.0 == "year" { column.1 } else { "" }).join(",")
  row = columns.map(column => column.1).join(",")
  text = "name,{titles}\nA,{row}\nB,{friend}\nC,{friend}"
  expect read(text, Building()).pupils[0].wishes == [1, 2]

  list = each("5:00-6:00;", "low;", "B;")
  expect read(text.replace(list, list.replace(";", ",")), Building()) fails sheet.Mistakes { .. }
}
