// These tests run the real main on a simulated machine.
import server/scenarios { CommandResult, run_command, write_file }

const beds = """
  room,floor,bed,bunk
  Tembo,ground,1,low
  Tembo,ground,2,high
  Simba,1,1,low
  Simba,1,2,high
  Simba,1,3,low
  """

fn with_tool(scene: fn()) {
  scenarios.run(main, autostart: false, files: [("beds", beds)], scene)
}

test "counts the beds" with scenarios {
  with_tool(() => {
    expect run_command("beds") == CommandResult { stdout: "5 beds\n" }
  })
}

test "names the file and the row of a mistake" with scenarios {
  with_tool(() => {
    expect run_command("none")
      == CommandResult { exit_code: 2, stderr: "roommates: none: no such file or folder\n" }
    write_file("beds", "room,floor,bed,bunk\nTembo,0,,low\n")
    expect run_command("beds")
      == CommandResult { exit_code: 2, stderr: "roommates: beds, row 2: \"bed\" is blank\n" }
  })
}
