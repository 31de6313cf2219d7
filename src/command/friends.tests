// The section on friends who asked to share, which ends the bed lists.
import server/scenarios { read_file }
import /src/main {
  Printed, Sheets, asha_and_pendo, pupils_of, settled_rooms, with_fixes, with_tool,
}

test "parted friends are posted as waiting, and a wish that isn't returned is left out"
    with scenarios {
  pupils = pupils_of([
    "Asha Juma,2,,,,Pendo Shayo,Tembo,1,,",
    "Imani Ngowi,2,,,,,Tembo,2,,",
    "Pendo Shayo,2,,,,Asha Juma,Twiga,1,,",
    "Saida Ally,2,,,,Imani Ngowi,Twiga,2,,",
  ])
  expected = Printed {
    rooms: settled_rooms,
    friends: ["{asha_and_pendo}  waiting"],
    wishes_met: "0 of 3 (0 with their first wish)",
    rather_together: [asha_and_pendo],
  }

  with_tool(() => {
    expect Sheets { pupils }.run("--moves 0 --post wall") == expected.result()
    expect read_file("wall") == expected.wall()
  })
}

test "friends cannot share if one is fixed upstairs and the other needs the ground floor"
    with scenarios {
  pupils = pupils_of([
    "Asha Juma,2,,,ground,Pendo Shayo,Tembo,1,,",
    "Imani Ngowi,2,,,,Saida Ally,Tembo,2,,",
    "Pendo Shayo,2,,,,Asha Juma,Twiga,1,Twiga,",
    "Saida Ally,2,,,,Imani Ngowi,Twiga,2,,",
  ])
  first = "Asha Juma (Tembo)    and Pendo Shayo (Twiga)"
  second = "Imani Ngowi (Tembo)  and Saida Ally (Twiga)"
  expected = Printed {
    rooms: settled_rooms,
    friends: ["{first}  cannot share", "{second}   waiting"],
    wishes_met: "0 of 4 (0 with their first wish)",
    rather_together: [first, second],
    fixed: ["Pendo Shayo  in Twiga"],
  }

  with_tool(() => {
    expect Sheets { pupils }.run("--moves 0") == expected.result()
  })
}

test "friends who both need a low bunk cannot share unless a room has two that are open"
    with scenarios {
  (closed, occupant, ending) = each(("yes", "(closed)", "cannot share"), ("", "-", "waiting"))
  building = """
    room,floor,bed,bunk,closed
    Tembo,ground,1,low,
    Tembo,ground,2,high,
    Tembo,ground,3,low,{closed}
    Twiga,1,1,low,
    Twiga,1,2,high,
    """
  roll = """
    {with_fixes}
    Asha Juma,2,,,low,Pendo Shayo,Tembo,1,,
    Imani Ngowi,2,,,,,Tembo,2,,
    Pendo Shayo,2,,,low,Asha Juma,Twiga,1,,
    Saida Ally,2,,,,,Twiga,2,,
    """
  expected = Printed {
    rooms: """
      Room Tembo (ground floor)
        bed 1  low   Asha Juma    year 2
        bed 2  high  Imani Ngowi  year 2
        bed 3  low   {occupant}

      Room Twiga
        bed 1  low   Pendo Shayo  year 2
        bed 2  high  Saida Ally   year 2
      """,
    friends: ["{asha_and_pendo}  {ending}"],
    wishes_met: "0 of 2 (0 with their first wish)",
    rather_together: [asha_and_pendo],
  }

  with_tool(() => {
    expect Sheets { beds: building, pupils: roll }.run("--moves 0") == expected.result()
  })
}

test "friends cannot share if one is fixed in the only bed there that suits the other"
    with scenarios {
  pupils = pupils_of([
    "Asha Juma,2,,,,Pendo Shayo,Tembo,1,Tembo,1",
    "Imani Ngowi,2,,,,,Tembo,2,,",
    "Pendo Shayo,2,,,low,Asha Juma,Twiga,1,,",
    "Saida Ally,2,,,,,Twiga,2,,",
  ])
  expected = Printed {
    rooms: settled_rooms,
    friends: ["{asha_and_pendo}  cannot share"],
    wishes_met: "0 of 2 (0 with their first wish)",
    rather_together: [asha_and_pendo],
    fixed: ["Asha Juma  in Tembo, bed 1"],
  }

  with_tool(() => {
    expect Sheets { pupils }.run("--moves 0") == expected.result()
  })
}

test "another girl's fix leaves friends waiting, and their rows follow the sheet" with scenarios {
  pupils = pupils_of([
    "Saida Ally,2,,,,Asha Juma,Twiga,2,,",
    "Asha Juma,2,,,,Pendo Shayo;Saida Ally,Tembo,1,Tembo,",
    "Imani Ngowi,2,,,,,Tembo,2,Tembo,",
    "Pendo Shayo,2,,,,Asha Juma,Twiga,1,,",
  ])
  first = "Saida Ally (Twiga)  and Asha Juma (Tembo)"
  second = "Asha Juma (Tembo)   and Pendo Shayo (Twiga)"
  expected = Printed {
    rooms: settled_rooms,
    friends: ["{first}    waiting", "{second}  waiting"],
    wishes_met: "0 of 3 (0 with their first wish)",
    rather_together: [first, second],
    fixed: ["Asha Juma    in Tembo", "Imani Ngowi  in Tembo"],
  }

  with_tool(() => { expect Sheets { pupils }.run() == expected.result() })
}

test "the section is left out if a friend has a higher wish in her room" with scenarios {
  pupils = pupils_of([
    "Asha Juma,2,,,,Imani Ngowi;Pendo Shayo,Tembo,1,,",
    "Imani Ngowi,2,,,,,Tembo,2,,",
    "Pendo Shayo,2,,,,Asha Juma,Twiga,1,,",
    "Saida Ally,2,,,,Imani Ngowi,Twiga,2,,",
  ])
  expected = Printed {
    rooms: settled_rooms,
    wishes_met: "1 of 3 (1 with their first wish)",
    other_wishes: [asha_and_pendo],
  }

  with_tool(() => {
    expect Sheets { pupils }.run("--moves 0") == expected.result()
  })
}

test "friends who are kept apart are posted as if they weren't, and still aren't reported"
    with scenarios {
  request = each("Asha Juma,Pendo Shayo", "Pendo Shayo,Asha Juma")
  (needs, ending) = each(("", "waiting"), ("low", "cannot share"))
  pupils = pupils_of([
    "Asha Juma,2,,,{needs},Pendo Shayo,Tembo,1,,",
    "Imani Ngowi,2,,,,,Tembo,2,,",
    "Pendo Shayo,2,,,{needs},Asha Juma,Twiga,1,,",
    "Saida Ally,2,,,,,Twiga,2,,",
  ])
  expected = Printed {
    rooms: settled_rooms,
    friends: ["{asha_and_pendo}  {ending}"],
    wishes_met: "0 of 2 (0 with their first wish)",
  }

  with_tool(() => {
    expect Sheets { pupils }.run("--moves 0 --post without").exit_code == 0
    expect Sheets { pupils, apart: "pupil,apart from\n{request}\n" }.run("--moves 0 --post wall")
      == expected.result()
    expect read_file("wall") == read_file("without")
  })
}
