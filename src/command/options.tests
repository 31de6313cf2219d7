// The command line, and what a run prints and writes.
import server/scenarios { CommandResult, check_all_or_nothing, read_file, run_command, write_file }
import /src/main { Printed, Sheets, new_term, pupils_of, with_tool, without_fixes }

const new_term_printed = Printed {
  rooms: """
    Room Tembo (ground floor)
      bed 1  low   Rehema  year 3
      bed 2  high  -

    Room Simba
      bed 1  low   Zuri   year 1, new
      bed 2  high  Asha   year 4, senior
      bed 3  low   Neema  year 1, new
    """,
  friends: ["Asha (Simba)  and Rehema (Tembo)  waiting"],
  wishes_met: "2 of 4 (2 with their first wish)",
  rather_together: ["Asha (Simba)  and Rehema (Tembo)"],
}

const one_girl = Sheets { pupils: pupils_of(["Asha Juma,2,,,,,Tembo,1"], without_fixes) }

test "prints the bed lists and the report" with scenarios {
  with_tool(() => { expect new_term.run() == new_term_printed.result() })
}

test "the requests can't be left out" with scenarios {
  with_tool(() => {
    new_term.write()
    result = run_command("beds pupils")
    expect result.exit_code == 2 and result.stdout == "" and result.stderr.contains("APART")
  })
}

test "--post writes the bed lists alone" with scenarios {
  with_tool(() => {
    expect new_term.run("--post wall") == new_term.run()
    expect read_file("wall") == new_term_printed.wall()
  })
}

test "a request that changes no bed leaves no trace on the posted lists" with scenarios {
  sheets = Sheets { ..new_term, apart: "pupil,apart from,note\nRehema,Asha;Zuri,# a quarrel\n" }
  with_tool(() => {
    expect not sheets.run("--post wall").stdout.contains("quarrel")
    expect read_file("wall") == new_term_printed.wall()
  })
}

test "--save settles the girls, so that a late arrival moves nobody" with scenarios {
  with_late_girl = Printed {
    ..new_term_printed,
    rooms: """
      Room Tembo (ground floor)
        bed 1  low   Rehema  year 3
        bed 2  high  Imani   year 2

      Room Simba
        bed 1  low   Zuri   year 1, new
        bed 2  high  Asha   year 4, senior
        bed 3  low   Neema  year 1, new
      """,
  }

  with_tool(() => {
    expect new_term.run("--save next").exit_code == 0
    saved = read_file("next") else panic("it was saved")
    expect saved
      == new_term.pupils.replace("Zuri,,", "Zuri,Simba,3").replace("Neema,,", "Neema,Simba,1")
    write_file("next", "{saved}\nImani,2,,,,Asha\n")
    expect run_command("beds next apart --moves 0 --post wall").exit_code == 0
    expect read_file("wall") == with_late_girl.wall()
  })
}

test "an output never overwrites an input" with scenarios {
  input = each("beds", "pupils", "apart")
  option = each("--post", "--save")
  (sheets, output) = each((new_term, "./{input}"), (one_girl, "{input}"))
  with_tool(() => {
    sheets.write()
    before = read_file(input)
    expect run_command("beds pupils apart {option} {output}") == CommandResult {
      exit_code: 2,
      stderr: "roommates: {output} is named twice, and would be overwritten\n",
    }

    expect read_file(input) == before
  })
}

test "the file for the wall never gets the pupils' sheet" with scenarios {
  with_tool(() => {
    expect new_term.run("--post out --save ./out").exit_code == 2
    expect read_file("out") == new_term_printed.wall()
  })
}

test "a file that can't be written is reported" with scenarios {
  sheets = each(new_term, one_girl)
  with_tool(() => {
    expect sheets.run("--post missing/wall")
      == CommandResult { exit_code: 3, stderr: "roommates: missing/wall: no such file or folder\n" }
  })
}

test "whatever fails, the saved sheet is the old one or the new one" with scenarios {
  was_saved = each(true, false)
  with_tool(() => {
    new_term.write()
    if was_saved { write_file("next", "last term's sheet") }
    check_all_or_nothing("beds pupils apart --save next")
  })
}
