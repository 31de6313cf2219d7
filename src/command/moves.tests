// Which settled girls are moved, and how many.
import server/scenarios { CommandResult }
import /src/main { Printed, Sheets, new_term, pupils_of, with_tool, without_fixes }

test "--moves limits how many settled girls are moved for their wishes" with scenarios {
  rows: List<Text> = ["Asha,2,,,,Zuri,Tembo,1", "Zuri,2,,,,Asha,Simba,1"]
  sheets = Sheets { ..new_term, pupils: pupils_of(rows, without_fixes) }
  with_tool(() => {
    expect sheets.run().stdout.contains("who change rooms: 1\n")
    expect sheets.run("--moves 0").stdout.contains("who change rooms: none\n")
    expect sheets.run("--moves -1").exit_code == 2
  })
}

test "a late girl may take a low bunk from a roommate who doesn't need it" with scenarios {
  rows: List<Text> = [
    "Asha Juma,2,,,,,Tembo,1",
    "Imani Ngowi,2,,,,Neema Mbwambo,Tembo,2",
    "Pendo Shayo,2,,,,,Twiga,2",
    "Neema Mbwambo,2,,,low,Imani Ngowi,,",
  ]
  sheets = Sheets {
    beds: """
      room,floor,bed,bunk
      Tembo,ground,1,low
      Tembo,ground,2,high
      Tembo,ground,3,high
      Twiga,1,1,low
      Twiga,1,2,high
      """,
    pupils: pupils_of(rows, without_fixes),
  }

  expected = Printed {
    rooms: """
      Room Tembo (ground floor)
        bed 1  low   Neema Mbwambo  year 2
        bed 2  high  Imani Ngowi    year 2
        bed 3  high  Asha Juma      year 2

      Room Twiga
        bed 1  low   -
        bed 2  high  Pendo Shayo  year 2
      """,
    wishes_met: "2 of 2 (2 with their first wish)",
    bed_changes: ["Asha Juma  from bed 1 to bed 3 in Tembo"],
  }

  with_tool(() => { expect sheets.run("--moves 0") == expected.result() })
}

// Every bed is a low bunk on the ground floor.
fn dormitories(sizes: [(Text, Int)], rows: [Text], requests: Str) -> Sheets {
  beds =
    sizes.flat_map(((room, size)) => List.filled_by(Size(size), bed => "{room},0,{bed + 1},low"))
  Sheets {
    beds: "room,floor,bed,bunk\n{beds.join("\n")}\n",
    pupils: pupils_of(rows, without_fixes),
    apart: "pupil,apart from\n{requests}",
  }
}

fn settled_in(room: Str, prefix: Str, count: Size) -> List<Text> {
  List.filled_by(count, girl => "{prefix}{girl + 1},2,,,,,{room},{girl + 1}")
}

// These tests leave open who gets which bed, so they compare just the report.
fn expect_moves(result: CommandResult, room_changes: [Text]) {
  expect result.stdout.ends_with(Printed { rooms: "", room_changes }.report())
}

const tembo_and_twiga: List<(Text, Int)> = [("Tembo", 12), ("Twiga", 30)]
const seven_of_tembo = "A1;A2;A3;A4;A5;A6;A7"

test "a late girl who is kept from a group takes the empty bed elsewhere" with scenarios {
  set_time_limit(120s)
  rows = settled_in("Tembo", "A", 10) + settled_in("Twiga", "B", 29) + ["Neema,2"]
  sheets = dormitories(tembo_and_twiga, rows, "Neema,{seven_of_tembo}")
  with_tool(() => expect_moves(sheets.run("--moves 0"), []))
}

test "a settled girl who is kept from her roommates is the only one to move" with scenarios {
  set_time_limit(120s)
  rows = settled_in("Tembo", "A", 10) + settled_in("Twiga", "B", 29)
  sheets = dormitories(tembo_and_twiga, rows, "A10,{seven_of_tembo};A8")
  allowed = each(0, 20)
  with_tool(() => expect_moves(sheets.run("--moves {allowed}"), ["A10  from Tembo to Twiga"]))
}

test "a senior goes to the empty dormitory with the newcomers, and nobody else moves"
    with scenarios {
  set_time_limit(120s)
  rows = ["Asha,4,senior,,,,Tembo,40"]
    + settled_in("Tembo", "Old", 20)
    + List.filled_by(29, girl => "New{girl + 1},1,new")
  sheets = dormitories([("Tembo", 40), ("Twiga", 30)], rows, "")
  with_tool(() => expect_moves(sheets.run(), ["Asha  from Tembo to Twiga"]))
}
