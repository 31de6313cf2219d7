// How a sheet's cells are read, with their mistakes, stray quotes and notes.
import server/scenarios { CommandResult, read_file, run_command, write_file }
import /src/main {
  Printed, Sheets, new_term, pupils_of, three_girls, with_tool, with_villages, without_fixes,
}
import /src/samples { stray_quote }

test "reads sheets with semicolons and CR LF, and names in any case and spacing" with scenarios {
  sheets = Sheets {
    beds: "room;floor;bed;bunk\r\nTembo;ground;1;low\r\nTembo;ground;2;high\r\nTwiga;1;1;low\r\nTwiga;1;2;high\r\n",
    pupils: "\u{feff}Name;Year;Role;Study;Needs;Wishes;Room;Bed\r\n"
      + "Asha Juma;2;;;Ground; pendo  SHAYO;Tembo;1\r\n"
      + "Imani Ngowi;2;;;;;tembo;2\r\n"
      + "Pendo Shayo;2;;;;asha juma;Twiga;1\r\n"
      + "Saida Ally;2;;;;;Twiga;2\r\n",
  }

  expected = Printed {
    rooms: """
      Room Tembo (ground floor)
        bed 1  low   Asha Juma    year 2
        bed 2  high  Pendo Shayo  year 2

      Room Twiga
        bed 1  low   Imani Ngowi  year 2
        bed 2  high  Saida Ally   year 2
      """,
    wishes_met: "2 of 2 (2 with their first wish)",
    room_changes: ["Imani Ngowi  from Tembo to Twiga", "Pendo Shayo  from Twiga to Tembo"],
  }

  with_tool(() => { expect sheets.run() == expected.result() })
}

test "names the file and the row of a mistake" with scenarios {
  with_tool(() => {
    new_term.write()
    expect run_command("none pupils apart")
      == CommandResult { exit_code: 2, stderr: "roommates: none: no such file or folder\n" }
    Sheets { ..new_term, beds: "room,floor,bed,bunk\nTembo,0,,low\n" }.expect_mistakes([
      "beds, row 2: \"bed\" is blank",
    ])
  })
}

test "a wish for a girl who isn't in the sheet stops the run" with scenarios {
  rows: List<Text> = ["Asha Juma,2,,,,,Tembo,1", "Imani Ngowi,2,,,,Asha Juma;Rehema Mushi,Tembo,2"]
  sheets = Sheets { pupils: pupils_of(rows, without_fixes) }
  why = "she wishes for \"Rehema Mushi\", but no pupil has that name"
  with_tool(() => sheets.expect_mistakes(["pupils, row 3: {why}"]))
}

test "ditto marks that would hide a girl, a bed or a request stop the run" with scenarios {
  (sheets, place) = each(
    (with_villages("Moshi", "\"", "\""), "pupils, row 3"),
    (
      Sheets {
        ..three_girls,
        beds: "room,floor,bed,bunk,net\nTembo,ground,1,low,new\nTembo,ground,2,high,torn\nTwiga,1,1,low,\"\nTwiga,1,2,high,\"\n",
      },
      "beds, row 4",
    ),
    (
      Sheets {
        ..three_girls,
        apart: "pupil,apart from,note\nPendo Shayo,Imani Ngowi;Asha Juma,\"\nImani Ngowi,Asha Juma,\"\n",
      },
      "apart, row 2",
    ),
    (
      Sheets {
        ..three_girls,
        apart: "pupil,apart from,note\nPendo Shayo,Asha Juma,\"# asked by her aunt\nPendo Shayo,Asha Juma;Imani Ngowi,\"\n",
      },
      "apart, row 2",
    ),
  )
  with_tool(() => sheets.expect_mistakes(["{place}: {stray_quote}"]))
}

test "stray quotes that would make headings of a request stop the run" with scenarios {
  requests = each(
    "pupil,apart from,\"note\nImani Ngowi\",Pendo Shayo\n",
    "note,pupil,apart from,\"\n\",Imani Ngowi,Pendo Shayo\n,Imani Ngowi,Asha Juma\n",
  )
  sheets = Sheets { ..three_girls, apart: requests }
  with_tool(() => sheets.expect_mistakes(["apart, row 1: {stray_quote}"]))
}

test "a cell with only a line break, or only a comma, is read and saved" with scenarios {
  sheets = with_villages("\"Box 12\nMoshi\"", "\"Mwika, Moshi\"", "Same")
  expected = Printed {
    rooms: """
      Room Tembo (ground floor)
        bed 1  low   Imani Ngowi  year 2
        bed 2  high  Pendo Shayo  year 2

      Room Twiga
        bed 1  low  Asha Juma  year 2
      """,
  }

  with_tool(() => {
    expect sheets.run("--post wall --save next") == expected.result()
    expect read_file("next") == sheets.pupils
  })
}

test "a note without # stops the run, since it may be a misspelled name" with scenarios {
  (rows, row) = each(
    ("Imani Ngowi,Pendo Shayo,Ahsa Jumma\n", 2),
    ("Imani Ngowi,Pendo Shayo,\nPendo Shayo,Imani Ngowi,asked by her guardian\n", 3),
  )
  sheets = Sheets { ..three_girls, apart: "pupil,apart from,note\n{rows}" }
  advice = "begin a note with #, or put ; between the names under \"apart from\""
  with_tool(() => sheets.expect_mistakes(["apart, row {row}: {advice}"]))
}

test "a note with # may name any girl, and isn't a request" with scenarios {
  requests = each(
    "pupil,apart from,note\nImani Ngowi,Pendo Shayo, # reported by Asha Juma\n",
    "note,pupil,apart from\n#asked by Mr Juma,Imani Ngowi,Pendo Shayo\n",
  )
  expected = Printed {
    rooms: """
      Room Tembo (ground floor)
        bed 1  low   Imani Ngowi  year 2
        bed 2  high  Asha Juma    year 2

      Room Twiga
        bed 1  low  Pendo Shayo  year 2
      """,
    room_changes: ["Pendo Shayo  from Tembo to Twiga", "Asha Juma    from Twiga to Tembo"],
  }

  with_tool(() => {
    write_file("wall", "last term's lists")
    expect Sheets { ..three_girls, apart: requests }.run("--post wall --save next")
      == expected.result()
    expect read_file("wall") == expected.wall()
  })
}
