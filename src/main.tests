// These tests run the real main on a simulated machine.
import server/scenarios { CommandResult, check_all_or_nothing, read_file, run_command, write_file }

fn with_tool(scene: fn()) { scenarios.run(main, autostart: false, scene: scene) }

// What's in the command's three input files, which are named after these fields.
data Sheets { beds: Text = four_beds, pupils: Text, apart: Text = "pupil,apart from\n" }

fn Sheets.write(self) {
  write_file("beds", @beds)
  write_file("pupils", @pupils)
  write_file("apart", @apart)
}

fn Sheets.run(self, options: Str = "") -> CommandResult {
  @write()
  run_command("beds pupils apart {options}")
}

// The run has to stop with just these messages, and leave the files for its outputs as they were.
fn Sheets.expect_mistakes(self, messages: [Text]) {
  write_file("wall", "last term's lists")
  stderr = messages.map(message => "roommates: {message}\n").join("")
  expect @run("--post wall --save next") == CommandResult { exit_code: 2, stderr }
  expect read_file("wall") == "last term's lists" and read_file("next") is none
}

// What a run should print. The rooms' lists are written out, and each section is given as its rows.
data Printed {
  rooms: Text,
  friends: List<Text> = [],
  wishes_met: Text = "0 of 0 (0 with their first wish)",
  without_senior: List<Text> = [],
  rather_together: List<Text> = [],
  room_changes: List<Text> = [],
  bed_changes: List<Text> = [],
  other_wishes: List<Text> = [],
  fixed: List<Text> = [],
}

fn Printed.wall(self) -> Text {
  lists = "BED LISTS\n\n{@rooms}\n"
  if @friends.is_empty() {
    lists
  } else {
    "{lists}\nFriends who asked to share: {counted(@friends)}\n"
  }
}

fn Printed.report(self) -> Text {
  """
    REPORT FOR THE MATRON (not for posting)

    Girls with someone they wished for: {@wishes_met}

    Rooms with newcomers who have no senior: {counted(@without_senior)}

    Pairs who would both rather be together: {counted(@rather_together)}

    Settled girls who change rooms: {counted(@room_changes)}

    Settled girls who only change beds: {counted(@bed_changes)}

    Other mutual wishes not met, where one has a higher wish: {counted(@other_wishes)}

    Girls fixed by the matron: {counted(@fixed)}

    """
}

fn Printed.result(self) -> CommandResult { CommandResult { stdout: "{@wall()}\n{@report()}" } }

fn counted(rows: [Text]) -> Text {
  if rows.is_empty() { "none" } else { "{rows.size}\n  {rows.join("\n  ")}" }
}

fn no_lists(why: Str) -> CommandResult {
  CommandResult { exit_code: 1, stderr: "roommates: no lists were made: {why}\n" }
}

const three_beds = "room,floor,bed,bunk\nTembo,ground,1,low\nTembo,ground,2,high\nTwiga,1,1,low\n"
const four_beds = "{three_beds}Twiga,1,2,high\n"

const without_fixes = "name,year,role,study,needs,wishes,room,bed"
const with_fixed_rooms = "{without_fixes},fixed room"
const with_fixes = "{with_fixed_rooms},fixed bed"

fn pupils_of(rows: [Text], headings: Str = with_fixes) -> Text { "{headings}\n{rows.join("\n")}\n" }

// Everyone is settled, in the only beds there are.
const three_girls = Sheets {
  beds: three_beds,
  pupils: """
    name,year,role,study,needs,wishes,room,bed
    Imani Ngowi,2,,,low;ground,,Tembo,1
    Pendo Shayo,2,,,,,Tembo,2
    Asha Juma,2,,,,,Twiga,1
    """,
}

// The lists for `four_beds`, if the four girls who are settled there stay where they are.
const settled_rooms = """
  Room Tembo (ground floor)
    bed 1  low   Asha Juma    year 2
    bed 2  high  Imani Ngowi  year 2

  Room Twiga
    bed 1  low   Pendo Shayo  year 2
    bed 2  high  Saida Ally   year 2
  """

// Two newcomers are to be placed, and a bed is left over.
const new_term = Sheets {
  beds: """
    room,floor,bed,bunk
    Tembo,ground,1,low
    Tembo,ground,2,high
    Simba,1,1,low
    Simba,1,2,high
    Simba,1,3,low
    """,
  pupils: """
    name,year,role,study,needs,wishes,room,bed
    Asha,4,senior,19:00-22:00,,Rehema,Simba,2
    Neema,1,new,19:00-21:00,,Zuri,,
    Rehema,3,,19:00-22:00,low;ground,Asha,Tembo,1
    Zuri,1,new,19:00-21:00,low,Neema,,
    """,
}

const new_term_printed = Printed {
  rooms: """
    Room Tembo (ground floor)
      bed 1  low   Rehema  year 3
      bed 2  high  -

    Room Simba
      bed 1  low   Zuri   year 1, new
      bed 2  high  Asha   year 4, senior
      bed 3  low   Neema  year 1, new
    """,
  friends: ["Asha (Simba)  and Rehema (Tembo)  waiting"],
  wishes_met: "2 of 4 (2 with their first wish)",
  rather_together: ["Asha (Simba)  and Rehema (Tembo)"],
}

test "prints the bed lists and the report" with scenarios {
  with_tool(() => { expect new_term.run() == new_term_printed.result() })
}

test "prints no lists if a need or a request can't be met" with scenarios {
  feuding = Sheets { ..new_term, apart: "pupil,apart from\nAsha,Neema;Zuri\nNeema,Zuri\n" }
  with_tool(() => {
    expect feuding.run()
      == no_lists("these beds can't meet every need and every request to be kept apart")
    expect Sheets { ..feuding, pupils: "{feuding.pupils}\nImani,2,,,low;ground\n" }.run()
      == no_lists("2 girls need a low bunk on the ground floor, but the hostel has 1 such bed")
  })
}

test "names the file and the row of a mistake" with scenarios {
  with_tool(() => {
    new_term.write()
    expect run_command("none pupils apart")
      == CommandResult { exit_code: 2, stderr: "roommates: none: no such file or folder\n" }
    Sheets { ..new_term, beds: "room,floor,bed,bunk\nTembo,0,,low\n" }.expect_mistakes([
      "beds, row 2: \"bed\" is blank",
    ])
  })
}

test "the requests can't be left out" with scenarios {
  with_tool(() => {
    new_term.write()
    result = run_command("beds pupils")
    expect result.exit_code == 2 and result.stdout == "" and result.stderr.contains("APART")
  })
}

test "--moves limits how many settled girls are moved for their wishes" with scenarios {
  rows: List<Text> = ["Asha,2,,,,Zuri,Tembo,1", "Zuri,2,,,,Asha,Simba,1"]
  sheets = Sheets { ..new_term, pupils: pupils_of(rows, without_fixes) }
  with_tool(() => {
    expect sheets.run().stdout.contains("who change rooms: 1\n")
    expect sheets.run("--moves 0").stdout.contains("who change rooms: none\n")
    expect sheets.run("--moves -1").exit_code == 2
  })
}

test "--post writes the bed lists alone" with scenarios {
  with_tool(() => {
    expect new_term.run("--post wall") == new_term.run()
    expect read_file("wall") == new_term_printed.wall()
  })
}

test "a request that changes no bed leaves no trace on the posted lists" with scenarios {
  sheets = Sheets { ..new_term, apart: "pupil,apart from,note\nRehema,Asha;Zuri,# a quarrel\n" }
  with_tool(() => {
    expect not sheets.run("--post wall").stdout.contains("quarrel")
    expect read_file("wall") == new_term_printed.wall()
  })
}

test "--save settles the girls, so that a late arrival moves nobody" with scenarios {
  with_tool(() => {
    expect new_term.run("--save next").exit_code == 0
    saved = read_file("next") else panic("it was saved")
    expect saved
      == new_term.pupils.replace("Zuri,,", "Zuri,Simba,3").replace("Neema,,", "Neema,Simba,1")
    write_file("next", "{saved}\nImani,2,,,,Asha\n")
    expect run_command("beds next apart --moves 0 --post wall").exit_code == 0
    expect read_file("wall") == new_term_printed.wall().replace("high  -", "high  Imani   year 2")
  })
}

test "an output never overwrites an input" with scenarios {
  input = each("beds", "pupils", "apart")
  option = each("--post", "--save")
  with_tool(() => {
    new_term.write()
    before = read_file(input)
    expect run_command("beds pupils apart {option} ./{input}") == CommandResult {
      exit_code: 2,
      stderr: "roommates: ./{input} is named twice, and would be overwritten\n",
    }

    expect read_file(input) == before
  })
}

test "the file for the wall never gets the pupils' sheet" with scenarios {
  with_tool(() => {
    expect new_term.run("--post out --save ./out").exit_code == 2
    expect read_file("out") == new_term_printed.wall()
  })
}

test "a file that can't be written is reported" with scenarios {
  with_tool(() => {
    expect new_term.run("--post missing/wall")
      == CommandResult { exit_code: 3, stderr: "roommates: missing/wall: no such file or folder\n" }
  })
}

test "whatever fails, the saved sheet is the old one or the new one" with scenarios {
  was_saved = each(true, false)
  with_tool(() => {
    new_term.write()
    if was_saved { write_file("next", "last term's sheet") }
    check_all_or_nothing("beds pupils apart --save next")
  })
}

fn with_villages(imani: Str, pendo: Str, asha: Str, heading: Str = "# village") -> Sheets {
  lines = three_girls.pupils.lines()
  Sheets {
    ..three_girls,
    pupils: "{lines[0]},{heading}\n{lines[1]},{imani}\n{lines[2]},{pendo}\n{lines[3]},{asha}\n",
  }
}

const stray_quote = "a cell runs over several lines, and may hide a row: look for a stray \", or put the cell on one line"

test "ditto marks that would hide a girl, a bed or a request stop the run" with scenarios {
  (sheets, place) = each(
    (with_villages("Moshi", "\"", "\""), "pupils, row 3"),
    (
      Sheets {
        ..three_girls,
        beds: "room,floor,bed,bunk,net\nTembo,ground,1,low,new\nTembo,ground,2,high,torn\nTwiga,1,1,low,\"\nTwiga,1,2,high,\"\n",
      },
      "beds, row 4",
    ),
    (
      Sheets {
        ..three_girls,
        apart: "pupil,apart from,note\nPendo Shayo,Imani Ngowi;Asha Juma,\"\nImani Ngowi,Asha Juma,\"\n",
      },
      "apart, row 2",
    ),
    (
      Sheets {
        ..three_girls,
        apart: "pupil,apart from,note\nPendo Shayo,Asha Juma,\"# asked by her aunt\nPendo Shayo,Asha Juma;Imani Ngowi,\"\n",
      },
      "apart, row 2",
    ),
  )
  with_tool(() => sheets.expect_mistakes(["{place}: {stray_quote}"]))
}

test "stray quotes that would make headings of a request stop the run" with scenarios {
  requests = each(
    "pupil,apart from,\"note\nImani Ngowi\",Pendo Shayo\n",
    "note,pupil,apart from,\"\n\",Imani Ngowi,Pendo Shayo\n,Imani Ngowi,Asha Juma\n",
  )
  sheets = Sheets { ..three_girls, apart: requests }
  with_tool(() => sheets.expect_mistakes(["apart, row 1: {stray_quote}"]))
}

test "a cell with only a line break, or only a comma, is read and saved" with scenarios {
  sheets = with_villages("\"Box 12\nMoshi\"", "\"Mwika, Moshi\"", "Same")
  expected = Printed {
    rooms: """
      Room Tembo (ground floor)
        bed 1  low   Imani Ngowi  year 2
        bed 2  high  Pendo Shayo  year 2

      Room Twiga
        bed 1  low  Asha Juma  year 2
      """,
  }

  with_tool(() => {
    expect sheets.run("--post wall --save next") == expected.result()
    expect read_file("next") == sheets.pupils
  })
}

test "a note without # stops the run, since it may be a misspelled name" with scenarios {
  (rows, row) = each(
    ("Imani Ngowi,Pendo Shayo,Ahsa Jumma\n", 2),
    ("Imani Ngowi,Pendo Shayo,\nPendo Shayo,Imani Ngowi,asked by her guardian\n", 3),
  )
  sheets = Sheets { ..three_girls, apart: "pupil,apart from,note\n{rows}" }
  advice = "begin a note with #, or put ; between the names under \"apart from\""
  with_tool(() => sheets.expect_mistakes(["apart, row {row}: {advice}"]))
}

test "a note with # may name any girl, and isn't a request" with scenarios {
  requests = each(
    "pupil,apart from,note\nImani Ngowi,Pendo Shayo, # reported by Asha Juma\n",
    "note,pupil,apart from\n#asked by Mr Juma,Imani Ngowi,Pendo Shayo\n",
  )
  expected = Printed {
    rooms: """
      Room Tembo (ground floor)
        bed 1  low   Imani Ngowi  year 2
        bed 2  high  Asha Juma    year 2

      Room Twiga
        bed 1  low  Pendo Shayo  year 2
      """,
    room_changes: ["Pendo Shayo  from Tembo to Twiga", "Asha Juma    from Twiga to Tembo"],
  }

  with_tool(() => {
    write_file("wall", "last term's lists")
    expect Sheets { ..three_girls, apart: requests }.run("--post wall --save next")
      == expected.result()
    expect read_file("wall") == expected.wall()
  })
}

test "nobody gets a closed bed, and the lists show which they are" with scenarios {
  building = """
    room,floor,bed,bunk,closed
    Tembo,ground,1,low,yes
    Tembo,ground,2,high,
    Tembo,ground,3,low,
    Tembo,ground,4,high,
    Twiga,1,1,low,Yes
    """
  roll = """
    name,year,role,study,needs,wishes,room,bed
    Asha Juma,2,,,low,,Tembo,1
    Imani Ngowi,2,,,,,Tembo,2
    Pendo Shayo,2,,,,,Twiga,1
    """
  expected = Printed {
    rooms: """
      Room Tembo (ground floor)
        bed 1  low   (closed)
        bed 2  high  Imani Ngowi  year 2
        bed 3  low   Asha Juma    year 2
        bed 4  high  Pendo Shayo  year 2

      Room Twiga
        bed 1  low  (closed)
      """,
    room_changes: ["Pendo Shayo  from Twiga to Tembo"],
    bed_changes: ["Asha Juma  from bed 1 to bed 3 in Tembo"],
  }

  with_tool(() => {
    expect Sheets { beds: building, pupils: roll }.run("--moves 0") == expected.result()
  })
}

test "a fix that can't be kept along with those above it is a mistake" with scenarios {
  pupils = pupils_of([
    "Asha Juma,2,,,low,,,,Tembo,",
    "Pendo Shayo,2,,,,,,,Twiga,",
    "Imani Ngowi,2,,,,,,,Tembo,1",
  ])
  why = "room Tembo has too few open low bunks for her and the girls fixed there above"
  with_tool(() => Sheets { pupils }.expect_mistakes(["pupils, row 4: {why}"]))
}

test "a request between two girls who are fixed in one room is a mistake" with scenarios {
  rows: List<Text> = [
    "Asha Juma,2,,,,,,,Tembo",
    "Pendo Shayo,2,,,,,,,",
    "Imani Ngowi,2,,,,,,,Tembo",
  ]
  sheets = Sheets {
    pupils: pupils_of(rows, with_fixed_rooms),
    apart: "pupil,apart from\nPendo Shayo,Asha Juma\nImani Ngowi,Pendo Shayo;Asha Juma\n",
  }

  why = "two girls who are to be kept apart are fixed in one room"
  with_tool(() => sheets.expect_mistakes(["apart, row 3: {why}"]))
}

test "friends who are fixed in different rooms stay there, and are reported" with scenarios {
  rows: List<Text> = [
    "Asha Juma,2,,,,Pendo Shayo,Tembo,1,Tembo",
    "Imani Ngowi,2,,,,,Tembo,2,",
    "Pendo Shayo,2,,,,Asha Juma,Twiga,1, twiga",
    "Saida Ally,2,,,,,Twiga,2,",
  ]
  expected = Printed {
    rooms: settled_rooms,
    friends: ["{asha_and_pendo}  cannot share"],
    wishes_met: "0 of 2 (0 with their first wish)",
    rather_together: ["Asha Juma (Tembo)  and Pendo Shayo (Twiga)"],
    fixed: ["Asha Juma    in Tembo", "Pendo Shayo  in Twiga"],
  }

  with_tool(() => {
    expect Sheets { pupils: pupils_of(rows, with_fixed_rooms) }.run() == expected.result()
  })
}

test "a fix moves her and displaces another, even with --moves 0" with scenarios {
  pupils = pupils_of([
    "Asha Juma,2,,,ground,,Tembo,1,,",
    "Imani Ngowi,2,,,,,Tembo,2,,",
    "Pendo Shayo,2,,,,,Twiga,1,Tembo,",
    "Saida Ally,2,,,,,Twiga,2,,",
  ])
  expected = Printed {
    rooms: """
      Room Tembo (ground floor)
        bed 1  low   Asha Juma    year 2
        bed 2  high  Pendo Shayo  year 2

      Room Twiga
        bed 1  low   Imani Ngowi  year 2
        bed 2  high  Saida Ally   year 2
      """,
    room_changes: ["Imani Ngowi  from Tembo to Twiga", "Pendo Shayo  from Twiga to Tembo"],
    fixed: ["Pendo Shayo  in Tembo"],
  }

  with_tool(() => {
    expect Sheets { pupils }.run("--moves 0") == expected.result()
  })
}

test "a girl whose low bunk is fixed for another moves to one that she can have" with scenarios {
  pupils = pupils_of([
    "Asha Juma,2,,,low,,Tembo,1,,",
    "Imani Ngowi,2,,,,,Tembo,2,Tembo,1",
    "Pendo Shayo,2,,,,,Twiga,2,,",
  ])
  expected = Printed {
    rooms: """
      Room Tembo (ground floor)
        bed 1  low   Imani Ngowi  year 2
        bed 2  high  -

      Room Twiga
        bed 1  low   Asha Juma    year 2
        bed 2  high  Pendo Shayo  year 2
      """,
    room_changes: ["Asha Juma  from Tembo to Twiga"],
    bed_changes: ["Imani Ngowi  from bed 2 to bed 1 in Tembo"],
    fixed: ["Imani Ngowi  in Tembo, bed 1"],
  }

  with_tool(() => {
    expect Sheets { pupils }.run("--moves 0") == expected.result()
  })
}

test "a newcomer who is fixed away from the senior is reported, and --save keeps the fixes"
    with scenarios {
  pupils = pupils_of([
    "Asha Juma,4,senior,,,,Twiga,1,Twiga,",
    "Imani Ngowi,2,,,,,Tembo,1,,",
    "Pendo Shayo,4,,,,,Twiga,2,,",
    "Neema Mbwambo,1,new,,,,,,Tembo,2",
  ])
  expected = Printed {
    rooms: """
      Room Tembo (ground floor)
        bed 1  low   Imani Ngowi    year 2
        bed 2  high  Neema Mbwambo  year 1, new

      Room Twiga
        bed 1  low   Asha Juma    year 4
        bed 2  high  Pendo Shayo  year 4
      """,
    without_senior: ["Room Tembo  Neema Mbwambo"],
    fixed: ["Asha Juma      in Twiga", "Neema Mbwambo  in Tembo, bed 2"],
  }

  with_tool(() => {
    expect Sheets { pupils }.run("--save next") == expected.result()
    expect read_file("next") == read_file("pupils")?.replace("new,,,,,,", "new,,,,Tembo,2,")
  })
}

test "if there's no plan and a girl is fixed, the message says that may be why" with scenarios {
  hint = "; a fixed place may be the cause"
  bunk_taken = Sheets {
    pupils: pupils_of(["Asha Juma,2,,,low;ground,,Tembo,1,,", "Imani Ngowi,2,,,,,Tembo,2,Tembo,1"]),
  }

  too_many = Sheets { pupils: pupils_of(["A,2,,,,,,,Tembo,1", "B,2", "C,2", "D,2", "E,2"]) }
  kept_from_both = Sheets {
    pupils: pupils_of(["A,2,,,,,,,Tembo", "B,2,,,,,,,Twiga", "C,2"]),
    apart: "pupil,apart from\nC,A;B\n",
  }

  with_tool(() => {
    expect bunk_taken.run() == no_lists(
      "1 girl who isn't fixed needs a low bunk on the ground floor, but the hostel has 0 such beds left{hint}"
    )
    expect too_many.run() == no_lists("5 girls need a bed, but the hostel has 4 such beds{hint}")
    expect kept_from_both.run()
      == no_lists("these beds can't meet every need and every request to be kept apart{hint}")
  })
}

test "if there's no plan, the message counts only open beds" with scenarios {
  beds = three_beds.replace("bunk", "bunk,closed").replace("high", "high,yes")
  with_tool(() => {
    expect Sheets { ..three_girls, beds }.run("--post wall --save next")
      == no_lists("3 girls need a bed, but the hostel has 2 such beds")
  })
}

const asha_and_pendo = "Asha Juma (Tembo)  and Pendo Shayo (Twiga)"

test "parted friends are posted as waiting, and a wish that isn't returned is left out"
    with scenarios {
  pupils = pupils_of([
    "Asha Juma,2,,,,Pendo Shayo,Tembo,1,,",
    "Imani Ngowi,2,,,,,Tembo,2,,",
    "Pendo Shayo,2,,,,Asha Juma,Twiga,1,,",
    "Saida Ally,2,,,,Imani Ngowi,Twiga,2,,",
  ])
  expected = Printed {
    rooms: settled_rooms,
    friends: ["{asha_and_pendo}  waiting"],
    wishes_met: "0 of 3 (0 with their first wish)",
    rather_together: [asha_and_pendo],
  }

  with_tool(() => {
    expect Sheets { pupils }.run("--moves 0 --post wall") == expected.result()
    expect read_file("wall") == expected.wall()
  })
}

test "friends cannot share if one is fixed upstairs and the other needs the ground floor"
    with scenarios {
  pupils = pupils_of([
    "Asha Juma,2,,,ground,Pendo Shayo,Tembo,1,,",
    "Imani Ngowi,2,,,,Saida Ally,Tembo,2,,",
    "Pendo Shayo,2,,,,Asha Juma,Twiga,1,Twiga,",
    "Saida Ally,2,,,,Imani Ngowi,Twiga,2,,",
  ])
  first = "Asha Juma (Tembo)    and Pendo Shayo (Twiga)"
  second = "Imani Ngowi (Tembo)  and Saida Ally (Twiga)"
  expected = Printed {
    rooms: settled_rooms,
    friends: ["{first}  cannot share", "{second}   waiting"],
    wishes_met: "0 of 4 (0 with their first wish)",
    rather_together: [first, second],
    fixed: ["Pendo Shayo  in Twiga"],
  }

  with_tool(() => {
    expect Sheets { pupils }.run("--moves 0") == expected.result()
  })
}

test "friends who both need a low bunk cannot share unless a room has two that are open"
    with scenarios {
  (closed, occupant, ending) = each(("yes", "(closed)", "cannot share"), ("", "-", "waiting"))
  building = """
    room,floor,bed,bunk,closed
    Tembo,ground,1,low,
    Tembo,ground,2,high,
    Tembo,ground,3,low,{closed}
    Twiga,1,1,low,
    Twiga,1,2,high,
    """
  roll = """
    {with_fixes}
    Asha Juma,2,,,low,Pendo Shayo,Tembo,1,,
    Imani Ngowi,2,,,,,Tembo,2,,
    Pendo Shayo,2,,,low,Asha Juma,Twiga,1,,
    Saida Ally,2,,,,,Twiga,2,,
    """
  expected = Printed {
    rooms: """
      Room Tembo (ground floor)
        bed 1  low   Asha Juma    year 2
        bed 2  high  Imani Ngowi  year 2
        bed 3  low   {occupant}

      Room Twiga
        bed 1  low   Pendo Shayo  year 2
        bed 2  high  Saida Ally   year 2
      """,
    friends: ["{asha_and_pendo}  {ending}"],
    wishes_met: "0 of 2 (0 with their first wish)",
    rather_together: [asha_and_pendo],
  }

  with_tool(() => {
    expect Sheets { beds: building, pupils: roll }.run("--moves 0") == expected.result()
  })
}

test "friends cannot share if one is fixed in the only bed there that suits the other"
    with scenarios {
  pupils = pupils_of([
    "Asha Juma,2,,,,Pendo Shayo,Tembo,1,Tembo,1",
    "Imani Ngowi,2,,,,,Tembo,2,,",
    "Pendo Shayo,2,,,low,Asha Juma,Twiga,1,,",
    "Saida Ally,2,,,,,Twiga,2,,",
  ])
  expected = Printed {
    rooms: settled_rooms,
    friends: ["{asha_and_pendo}  cannot share"],
    wishes_met: "0 of 2 (0 with their first wish)",
    rather_together: [asha_and_pendo],
    fixed: ["Asha Juma  in Tembo, bed 1"],
  }

  with_tool(() => {
    expect Sheets { pupils }.run("--moves 0") == expected.result()
  })
}

test "another girl's fix leaves friends waiting, and their rows follow the sheet" with scenarios {
  pupils = pupils_of([
    "Saida Ally,2,,,,Asha Juma,Twiga,2,,",
    "Asha Juma,2,,,,Pendo Shayo;Saida Ally,Tembo,1,Tembo,",
    "Imani Ngowi,2,,,,,Tembo,2,Tembo,",
    "Pendo Shayo,2,,,,Asha Juma,Twiga,1,,",
  ])
  first = "Saida Ally (Twiga)  and Asha Juma (Tembo)"
  second = "Asha Juma (Tembo)   and Pendo Shayo (Twiga)"
  expected = Printed {
    rooms: settled_rooms,
    friends: ["{first}    waiting", "{second}  waiting"],
    wishes_met: "0 of 3 (0 with their first wish)",
    rather_together: [first, second],
    fixed: ["Asha Juma    in Tembo", "Imani Ngowi  in Tembo"],
  }

  with_tool(() => { expect Sheets { pupils }.run() == expected.result() })
}

test "the section is left out if a friend has a higher wish in her room" with scenarios {
  pupils = pupils_of([
    "Asha Juma,2,,,,Imani Ngowi;Pendo Shayo,Tembo,1,,",
    "Imani Ngowi,2,,,,,Tembo,2,,",
    "Pendo Shayo,2,,,,Asha Juma,Twiga,1,,",
    "Saida Ally,2,,,,Imani Ngowi,Twiga,2,,",
  ])
  expected = Printed {
    rooms: settled_rooms,
    wishes_met: "1 of 3 (1 with their first wish)",
    other_wishes: [asha_and_pendo],
  }

  with_tool(() => {
    expect Sheets { pupils }.run("--moves 0") == expected.result()
  })
}

test "friends who are kept apart are posted as if they weren't, and still aren't reported"
    with scenarios {
  request = each("Asha Juma,Pendo Shayo", "Pendo Shayo,Asha Juma")
  (needs, ending) = each(("", "waiting"), ("low", "cannot share"))
  pupils = pupils_of([
    "Asha Juma,2,,,{needs},Pendo Shayo,Tembo,1,,",
    "Imani Ngowi,2,,,,,Tembo,2,,",
    "Pendo Shayo,2,,,{needs},Asha Juma,Twiga,1,,",
    "Saida Ally,2,,,,,Twiga,2,,",
  ])
  expected = Printed {
    rooms: settled_rooms,
    friends: ["{asha_and_pendo}  {ending}"],
    wishes_met: "0 of 2 (0 with their first wish)",
  }

  with_tool(() => {
    expect Sheets { pupils }.run("--moves 0 --post without").exit_code == 0
    expect Sheets { pupils, apart: "pupil,apart from\n{request}\n" }.run("--moves 0 --post wall")
      == expected.result()
    expect read_file("wall") == read_file("without")
  })
}

fn unknown_heading(heading: Str) -> Text {
  "the heading \"{heading}\" isn't known: correct it, or mark a column of your own with #"
}

const requests_go_elsewhere = ". Requests to be kept apart go in the confidential sheet"

test "a request in the pupils' sheet stops the run" with scenarios {
  roll = """
    name,year,role,study,needs,wishes,room,bed,apart from
    Asha Juma,2,,,,,Tembo,1,Neema Mbwambo
    Neema Mbwambo,2,,,,,Tembo,2,
    """
  with_tool(() => {
    Sheets { ..three_girls, pupils: roll }.expect_mistakes([
      "pupils, row 1: {unknown_heading("apart from")}{requests_go_elsewhere}",
    ])
  })
}

test "a misspelled heading stops the run" with scenarios {
  building = four_beds.replace("bunk", "bunk,closed?").replace("Twiga,1,1,low", "Twiga,1,1,low,yes")
  roll = "{with_fixes.replace("fixed bed", "fixed bunk")}\nAsha Juma,2,,,,,,,Tembo,2\n"
  with_tool(() => {
    Sheets { ..three_girls, beds: building }.expect_mistakes([
      "beds, row 1: {unknown_heading("closed?")}",
    ])
    Sheets { ..three_girls, pupils: roll }.expect_mistakes([
      "pupils, row 1: {unknown_heading("fixed bunk")}{requests_go_elsewhere}",
    ])
  })
}

test "each unknown heading is named as it was typed, even over an empty column" with scenarios {
  beds = "\n{three_beds.replace("bunk", "bunk, Net ,,# ok,Paint #")}"
  with_tool(() => {
    Sheets { ..three_girls, beds }.expect_mistakes([
      "beds, row 2: {unknown_heading("Net")}",
      "beds, row 2: {unknown_heading("Paint #")}",
    ])
  })
}

test "stray quotes and missing headings are reported before unknown ones" with scenarios {
  with_tool(() => {
    with_villages("Moshi", "\"", "\"", heading: "village")
      .expect_mistakes(["pupils, row 3: {stray_quote}"])
    Sheets { ..three_girls, beds: three_beds.replace("bunk", "bunks") }.expect_mistakes([
      "beds, row 1: no column is headed \"bunk\"",
    ])
  })
}

test "a column with # may stand anywhere, changes nothing and is saved" with scenarios {
  building = """
    room,floor,bed,bunk, # closed
    Tembo,ground,1,low,yes
    Tembo,ground,2,high,
    Twiga,1,1,low,last year
    """
  roll = """
    #,name,year,role,study,needs,wishes,room,bed,# village
    1,Imani Ngowi,2,,,low;ground,,Tembo,1,"Box 12
    Moshi"
    2,Pendo Shayo,2,,,,,Tembo,2,"Mwika, Moshi"
    3,Asha Juma,2,,,,,Twiga,1,Same

    """
  with_tool(() => {
    plain = three_girls.run("--post wall --save next")
    expect plain.exit_code == 0
    expect Sheets { beds: building, pupils: roll }.run("--save next") == plain
    expect read_file("next") == roll
    expect run_command("beds next apart --moves 0") == plain
  })
}

// Every bed is a low bunk on the ground floor.
fn dormitories(sizes: [(Text, Int)], rows: [Text], requests: Str) -> Sheets {
  beds =
    sizes.flat_map(((room, size)) => List.filled_by(Size(size), bed => "{room},0,{bed + 1},low"))
  Sheets {
    beds: "room,floor,bed,bunk\n{beds.join("\n")}\n",
    pupils: pupils_of(rows, without_fixes),
    apart: "pupil,apart from\n{requests}",
  }
}

// These tests leave open who gets which bed, so they compare just the report.
fn expect_moves(result: CommandResult, room_changes: [Text]) {
  expect result.stdout.ends_with(Printed { rooms: "", room_changes }.report())
}

fn settled_in(room: Str, prefix: Str, count: Size) -> List<Text> {
  List.filled_by(count, girl => "{prefix}{girl + 1},2,,,,,{room},{girl + 1}")
}

const tembo_and_twiga: List<(Text, Int)> = [("Tembo", 12), ("Twiga", 30)]
const seven_of_tembo = "A1;A2;A3;A4;A5;A6;A7"

test "a late girl who is kept from a group takes the empty bed elsewhere" with scenarios {
  set_time_limit(120s)
  rows = settled_in("Tembo", "A", 10) + settled_in("Twiga", "B", 29) + ["Neema,2"]
  sheets = dormitories(tembo_and_twiga, rows, "Neema,{seven_of_tembo}")
  with_tool(() => expect_moves(sheets.run("--moves 0"), []))
}

test "a settled girl who is kept from her roommates is the only one to move" with scenarios {
  set_time_limit(120s)
  rows = settled_in("Tembo", "A", 10) + settled_in("Twiga", "B", 29)
  sheets = dormitories(tembo_and_twiga, rows, "A10,{seven_of_tembo};A8")
  allowed = each(0, 20)
  with_tool(() => expect_moves(sheets.run("--moves {allowed}"), ["A10  from Tembo to Twiga"]))
}

test "a senior goes to the empty dormitory with the newcomers, and nobody else moves"
    with scenarios {
  set_time_limit(120s)
  rows = ["Asha,4,senior,,,,Tembo,40"]
    + settled_in("Tembo", "Old", 20)
    + List.filled_by(29, girl => "New{girl + 1},1,new")
  sheets = dormitories([("Tembo", 40), ("Twiga", 30)], rows, "")
  with_tool(() => expect_moves(sheets.run(), ["Asha  from Tembo to Twiga"]))
}
