// Whom a girl who has no bed yet is put with, and which bunk she gets.
import server/scenarios
import /src/main { Printed, Sheets, pupils_of, with_tool, without_fixes }

test "girls join those who study at the same hours" with scenarios {
  rows: List<Text> = [
    "Asha Juma,2,,5:00-7:00,,,Tembo,1",
    "Imani Ngowi,2,,21:00-23:00,,,Twiga,1",
    "Pendo Shayo,2,,21:00-23:00,,,,",
    "Saida Ally,2,,5:00-6:30,,,,",
  ]
  sheets = Sheets { pupils: pupils_of(rows, without_fixes) }
  expected = Printed {
    rooms: """
      Room Tembo (ground floor)
        bed 1  low   Asha Juma   year 2
        bed 2  high  Saida Ally  year 2

      Room Twiga
        bed 1  low   Imani Ngowi  year 2
        bed 2  high  Pendo Shayo  year 2
      """,
  }

  with_tool(() => { expect sheets.run() == expected.result() })
}

test "a senior only counts for a younger newcomer, and a spare low bunk goes to the youngest"
    with scenarios {
  rows: List<Text> = [
    "Asha Juma,4,senior,,,,Tembo,1",
    "Saida Ally,5,new,,,,,",
    "Neema Mbwambo,1,new,,,,,",
  ]
  sheets = Sheets {
    beds: "room,floor,bed,bunk\nTembo,ground,1,high\nTembo,ground,2,high\nTembo,ground,3,low\n",
    pupils: pupils_of(rows, without_fixes),
  }

  expected = Printed {
    rooms: """
      Room Tembo (ground floor)
        bed 1  high  Asha Juma      year 4, senior
        bed 2  high  Saida Ally     year 5, new
        bed 3  low   Neema Mbwambo  year 1, new
      """,
    without_senior: ["Room Tembo  Saida Ally"],
  }

  with_tool(() => { expect sheets.run() == expected.result() })
}
