// Closed beds, and girls whom the matron has fixed in a room or a bed.
import server/scenarios { read_file }
import /src/main {
  Printed, Sheets, asha_and_pendo, pupils_of, settled_rooms, with_fixed_rooms, with_tool,
}

test "nobody gets a closed bed, and the lists show which they are" with scenarios {
  building = """
    room,floor,bed,bunk,closed
    Tembo,ground,1,low,yes
    Tembo,ground,2,high,
    Tembo,ground,3,low,
    Tembo,ground,4,high,
    Twiga,1,1,low,Yes
    """
  roll = """
    name,year,role,study,needs,wishes,room,bed
    Asha Juma,2,,,low,,Tembo,1
    Imani Ngowi,2,,,,,Tembo,2
    Pendo Shayo,2,,,,,Twiga,1
    """
  expected = Printed {
    rooms: """
      Room Tembo (ground floor)
        bed 1  low   (closed)
        bed 2  high  Imani Ngowi  year 2
        bed 3  low   Asha Juma    year 2
        bed 4  high  Pendo Shayo  year 2

      Room Twiga
        bed 1  low  (closed)
      """,
    room_changes: ["Pendo Shayo  from Twiga to Tembo"],
    bed_changes: ["Asha Juma  from bed 1 to bed 3 in Tembo"],
  }

  with_tool(() => {
    expect Sheets { beds: building, pupils: roll }.run("--moves 0") == expected.result()
  })
}

test "a fix that can't be kept along with those above it is a mistake" with scenarios {
  pupils = pupils_of([
    "Asha Juma,2,,,low,,,,Tembo,",
    "Pendo Shayo,2,,,,,,,Twiga,",
    "Imani Ngowi,2,,,,,,,Tembo,1",
  ])
  why = "room Tembo has too few open low bunks for her and the girls fixed there above"
  with_tool(() => Sheets { pupils }.expect_mistakes(["pupils, row 4: {why}"]))
}

test "a request between two girls who are fixed in one room is a mistake" with scenarios {
  rows: List<Text> = [
    "Asha Juma,2,,,,,,,Tembo",
    "Pendo Shayo,2,,,,,,,",
    "Imani Ngowi,2,,,,,,,Tembo",
  ]
  sheets = Sheets {
    pupils: pupils_of(rows, with_fixed_rooms),
    apart: "pupil,apart from\nPendo Shayo,Asha Juma\nImani Ngowi,Pendo Shayo;Asha Juma\n",
  }

  why = "two girls who are to be kept apart are fixed in one room"
  with_tool(() => sheets.expect_mistakes(["apart, row 3: {why}"]))
}

test "friends who are fixed in different rooms stay there, and are reported" with scenarios {
  rows: List<Text> = [
    "Asha Juma,2,,,,Pendo Shayo,Tembo,1,Tembo",
    "Imani Ngowi,2,,,,,Tembo,2,",
    "Pendo Shayo,2,,,,Asha Juma,Twiga,1, twiga",
    "Saida Ally,2,,,,,Twiga,2,",
  ]
  expected = Printed {
    rooms: settled_rooms,
    friends: ["{asha_and_pendo}  cannot share"],
    wishes_met: "0 of 2 (0 with their first wish)",
    rather_together: ["Asha Juma (Tembo)  and Pendo Shayo (Twiga)"],
    fixed: ["Asha Juma    in Tembo", "Pendo Shayo  in Twiga"],
  }

  with_tool(() => {
    expect Sheets { pupils: pupils_of(rows, with_fixed_rooms) }.run() == expected.result()
  })
}

test "a fix moves her and displaces another, even with --moves 0" with scenarios {
  pupils = pupils_of([
    "Asha Juma,2,,,ground,,Tembo,1,,",
    "Imani Ngowi,2,,,,,Tembo,2,,",
    "Pendo Shayo,2,,,,,Twiga,1,Tembo,",
    "Saida Ally,2,,,,,Twiga,2,,",
  ])
  expected = Printed {
    rooms: """
      Room Tembo (ground floor)
        bed 1  low   Asha Juma    year 2
        bed 2  high  Pendo Shayo  year 2

      Room Twiga
        bed 1  low   Imani Ngowi  year 2
        bed 2  high  Saida Ally   year 2
      """,
    room_changes: ["Imani Ngowi  from Tembo to Twiga", "Pendo Shayo  from Twiga to Tembo"],
    fixed: ["Pendo Shayo  in Tembo"],
  }

  with_tool(() => {
    expect Sheets { pupils }.run("--moves 0") == expected.result()
  })
}

test "a girl whose low bunk is fixed for another moves to one that she can have" with scenarios {
  pupils = pupils_of([
    "Asha Juma,2,,,low,,Tembo,1,,",
    "Imani Ngowi,2,,,,,Tembo,2,Tembo,1",
    "Pendo Shayo,2,,,,,Twiga,2,,",
  ])
  expected = Printed {
    rooms: """
      Room Tembo (ground floor)
        bed 1  low   Imani Ngowi  year 2
        bed 2  high  -

      Room Twiga
        bed 1  low   Asha Juma    year 2
        bed 2  high  Pendo Shayo  year 2
      """,
    room_changes: ["Asha Juma  from Tembo to Twiga"],
    bed_changes: ["Imani Ngowi  from bed 2 to bed 1 in Tembo"],
    fixed: ["Imani Ngowi  in Tembo, bed 1"],
  }

  with_tool(() => {
    expect Sheets { pupils }.run("--moves 0") == expected.result()
  })
}

test "a newcomer who is fixed away from the senior is reported, and --save keeps the fixes"
    with scenarios {
  pupils = pupils_of([
    "Asha Juma,4,senior,,,,Twiga,1,Twiga,",
    "Imani Ngowi,2,,,,,Tembo,1,,",
    "Pendo Shayo,4,,,,,Twiga,2,,",
    "Neema Mbwambo,1,new,,,,,,Tembo,2",
  ])
  expected = Printed {
    rooms: """
      Room Tembo (ground floor)
        bed 1  low   Imani Ngowi    year 2
        bed 2  high  Neema Mbwambo  year 1, new

      Room Twiga
        bed 1  low   Asha Juma    year 4
        bed 2  high  Pendo Shayo  year 4
      """,
    without_senior: ["Room Tembo  Neema Mbwambo"],
    fixed: ["Asha Juma      in Twiga", "Neema Mbwambo  in Tembo, bed 2"],
  }

  with_tool(() => {
    expect Sheets { pupils }.run("--save next") == expected.result()
    expect read_file("next") == read_file("pupils")?.replace("new,,,,,,", "new,,,,Tembo,2,")
  })
}
