// These tests run the real main on a simulated machine.
import server/scenarios { CommandResult, run_command, write_file }

const beds = """
  room,floor,bed,bunk
  Tembo,ground,1,low
  Tembo,ground,2,high
  Simba,1,1,low
  Simba,1,2,high
  Simba,1,3,low
  """

const pupils = """
  name,year,role,study,needs,wishes,room,bed
  Asha,4,senior,19:00-22:00,,Rehema,Simba,2
  Neema,1,new,19:00-21:00,,Zuri,,
  Rehema,3,,19:00-22:00,low;ground,Asha,Tembo,1
  Zuri,1,new,19:00-21:00,low,Neema,,
  """

fn with_tool(scene: fn()) {
  scenarios.run(
    main,
    autostart: false,
    files: [("beds", beds), ("pupils", pupils), ("apart", "pupil,apart from\n")],
    scene,
  )
}

test "counts the pupils and the beds" with scenarios {
  with_tool(() => {
    expect run_command("beds pupils apart") == CommandResult { stdout: "4 pupils, 5 beds\n" }
  })
}

test "names the file and the row of a mistake" with scenarios {
  with_tool(() => {
    expect run_command("none pupils apart")
      == CommandResult { exit_code: 2, stderr: "roommates: none: no such file or folder\n" }
    write_file("beds", "room,floor,bed,bunk\nTembo,0,,low\n")
    expect run_command("beds pupils apart")
      == CommandResult { exit_code: 2, stderr: "roommates: beds, row 2: \"bed\" is blank\n" }
  })
}

test "the requests can't be left out" with scenarios {
  with_tool(() => {
    result = run_command("beds pupils")
    expect result.exit_code == 2 and result.stdout == "" and result.stderr.contains("APART")
  })
}
