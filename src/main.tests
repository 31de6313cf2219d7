// Helpers for the tests in command/, which run the real main on a simulated machine. That folder
// has a file for each subject.
import server/scenarios { CommandResult, read_file, run_command, write_file }

pub fn with_tool(scene: fn()) { scenarios.run(main, autostart: false, scene: scene) }

// What's in the command's three input files, which are named after these fields.
pub data Sheets { beds: Text = four_beds, pupils: Text, apart: Text = "pupil,apart from\n" }

pub fn Sheets.write(self) {
  write_file("beds", @beds)
  write_file("pupils", @pupils)
  write_file("apart", @apart)
}

pub fn Sheets.run(self, options: Str = "") -> CommandResult {
  @write()
  run_command("beds pupils apart {options}")
}

// The run has to stop with just these messages, and leave the files for its outputs as they were.
pub fn Sheets.expect_mistakes(self, messages: [Text]) {
  write_file("wall", "last term's lists")
  stderr = messages.map(message => "roommates: {message}\n").join("")
  expect @run("--post wall --save next") == CommandResult { exit_code: 2, stderr }
  expect read_file("wall") == "last term's lists" and read_file("next") is none
}

// What a run should print. The rooms' lists are written out, and each section is given as its rows.
pub data Printed {
  rooms: Text,
  friends: List<Text> = [],
  wishes_met: Text = "0 of 0 (0 with their first wish)",
  without_senior: List<Text> = [],
  rather_together: List<Text> = [],
  room_changes: List<Text> = [],
  bed_changes: List<Text> = [],
  other_wishes: List<Text> = [],
  fixed: List<Text> = [],
}

pub fn Printed.wall(self) -> Text {
  lists = "BED LISTS\n\n{@rooms}\n"
  if @friends.is_empty() {
    lists
  } else {
    "{lists}\nFriends who asked to share: {counted(@friends)}\n"
  }
}

pub fn Printed.report(self) -> Text {
  """
    REPORT FOR THE MATRON (not for posting)

    Girls with someone they wished for: {@wishes_met}

    Rooms with newcomers who have no senior: {counted(@without_senior)}

    Pairs who would both rather be together: {counted(@rather_together)}

    Settled girls who change rooms: {counted(@room_changes)}

    Settled girls who only change beds: {counted(@bed_changes)}

    Other mutual wishes not met, where one has a higher wish: {counted(@other_wishes)}

    Girls fixed by the matron: {counted(@fixed)}

    """
}

pub fn Printed.result(self) -> CommandResult { CommandResult { stdout: "{@wall()}\n{@report()}" } }

fn counted(rows: [Text]) -> Text {
  if rows.is_empty() { "none" } else { "{rows.size}\n  {rows.join("\n  ")}" }
}

pub const three_beds =
  "room,floor,bed,bunk\nTembo,ground,1,low\nTembo,ground,2,high\nTwiga,1,1,low\n"

pub const four_beds = "{three_beds}Twiga,1,2,high\n"

pub const without_fixes = "name,year,role,study,needs,wishes,room,bed"
pub const with_fixed_rooms = "{without_fixes},fixed room"
pub const with_fixes = "{with_fixed_rooms},fixed bed"

pub fn pupils_of(rows: [Text], headings: Str = with_fixes) -> Text {
  "{headings}\n{rows.join("\n")}\n"
}

// The lists for `four_beds`, if the four girls who are settled there stay where they are.
pub const settled_rooms = """
  Room Tembo (ground floor)
    bed 1  low   Asha Juma    year 2
    bed 2  high  Imani Ngowi  year 2

  Room Twiga
    bed 1  low   Pendo Shayo  year 2
    bed 2  high  Saida Ally   year 2
  """

pub const asha_and_pendo = "Asha Juma (Tembo)  and Pendo Shayo (Twiga)"

// Everyone is settled, in the only beds there are.
pub const three_girls = Sheets {
  beds: three_beds,
  pupils: """
    name,year,role,study,needs,wishes,room,bed
    Imani Ngowi,2,,,low;ground,,Tembo,1
    Pendo Shayo,2,,,,,Tembo,2
    Asha Juma,2,,,,,Twiga,1
    """,
}

pub fn with_villages(imani: Str, pendo: Str, asha: Str, heading: Str = "# village") -> Sheets {
  lines = three_girls.pupils.lines()
  Sheets {
    ..three_girls,
    pupils: "{lines[0]},{heading}\n{lines[1]},{imani}\n{lines[2]},{pendo}\n{lines[3]},{asha}\n",
  }
}

// Two newcomers are to be placed, and a bed is left over.
pub const new_term = Sheets {
  beds: """
    room,floor,bed,bunk
    Tembo,ground,1,low
    Tembo,ground,2,high
    Simba,1,1,low
    Simba,1,2,high
    Simba,1,3,low
    """,
  pupils: """
    name,year,role,study,needs,wishes,room,bed
    Asha,4,senior,19:00-22:00,,Rehema,Simba,2
    Neema,1,new,19:00-21:00,,Zuri,,
    Rehema,3,,19:00-22:00,low;ground,Asha,Tembo,1
    Zuri,1,new,19:00-21:00,low,Neema,,
    """,
}
