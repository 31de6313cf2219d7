// What the matron is told when no lists can be made.
import server/scenarios { CommandResult }
import /src/main { Sheets, new_term, pupils_of, three_beds, three_girls, with_tool, without_fixes }

fn no_lists(why: Str) -> CommandResult {
  CommandResult { exit_code: 1, stderr: "roommates: no lists were made: {why}\n" }
}

test "prints no lists if a need or a request can't be met" with scenarios {
  feuding = Sheets { ..new_term, apart: "pupil,apart from\nAsha,Neema;Zuri\nNeema,Zuri\n" }
  with_tool(() => {
    expect feuding.run()
      == no_lists("these beds can't meet every need and every request to be kept apart")
    expect Sheets { ..feuding, pupils: "{feuding.pupils}\nImani,2,,,low;ground\n" }.run()
      == no_lists("2 girls need a low bunk on the ground floor, but the hostel has 1 such bed")
  })
}

test "three girls who are all to be kept apart don't fit in two rooms" with scenarios {
  rows: List<Text> = ["Asha Juma,2,,,,,,", "Imani Ngowi,2,,,,,,", "Pendo Shayo,2,,,,,,"]
  sheets = Sheets {
    pupils: pupils_of(rows, without_fixes),
    apart: "pupil,apart from\nAsha Juma,Imani Ngowi;Pendo Shayo\nImani Ngowi,Pendo Shayo\n",
  }

  with_tool(() => {
    expect sheets.run()
      == no_lists("these beds can't meet every need and every request to be kept apart")
  })
}

test "if there's no plan and a girl is fixed, the message says that may be why" with scenarios {
  hint = "; a fixed place may be the cause"
  bunk_taken = Sheets {
    pupils: pupils_of(["Asha Juma,2,,,low;ground,,Tembo,1,,", "Imani Ngowi,2,,,,,Tembo,2,Tembo,1"]),
  }

  too_many = Sheets { pupils: pupils_of(["A,2,,,,,,,Tembo,1", "B,2", "C,2", "D,2", "E,2"]) }
  kept_from_both = Sheets {
    pupils: pupils_of(["A,2,,,,,,,Tembo", "B,2,,,,,,,Twiga", "C,2"]),
    apart: "pupil,apart from\nC,A;B\n",
  }

  with_tool(() => {
    expect bunk_taken.run() == no_lists(
      "1 girl who isn't fixed needs a low bunk on the ground floor, but the hostel has 0 such beds left{hint}"
    )
    expect too_many.run() == no_lists("5 girls need a bed, but the hostel has 4 such beds{hint}")
    expect kept_from_both.run()
      == no_lists("these beds can't meet every need and every request to be kept apart{hint}")
  })
}

test "if there's no plan, the message counts only open beds" with scenarios {
  beds = three_beds.replace("bunk", "bunk,closed").replace("high", "high,yes")
  with_tool(() => {
    expect Sheets { ..three_girls, beds }.run("--post wall --save next")
      == no_lists("3 girls need a bed, but the hostel has 2 such beds")
  })
}
