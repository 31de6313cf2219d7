import ./hostel { Room }

fn mistakes(rows: Str) -> List<Text> {
  _ = read("room,floor,bed,bunk\n{rows}") catch e {
    return e.all.map(it => "{it.row}: {it.message}")
  }

  []
}

test "gathers a room's beds, wherever their rows are" {
  building = read("room,floor,bed,bunk\nTembo,Ground,1,low\nSimba,1,1,Low\ntembo,0,2,high\n")
  expect building.rooms == [
    Room { name: "Tembo", is_ground: true, beds: [0, 2] },
    Room { name: "Simba", is_ground: false, beds: [1] },
  ]
  expect building.beds == [
    Bed { room: 0, name: "1", is_low: true },
    Bed { room: 1, name: "1", is_low: true },
    Bed { room: 0, name: "2", is_low: false },
  ]
}

test "reports every row that's wrong" {
  expect mistakes("A,0,1,low\nA,upper,2,low\na,0,1,high\nB,,1,low\nB,0,1,top\n,0,1,low\n") == [
    "3: an earlier row has room A on another floor",
    "4: room a already has a bed 1",
    "5: \"floor\" should be ground, upper or a number, not \"\"",
    "6: \"bunk\" should be low or high, not \"top\"",
    "7: \"room\" is blank",
  ]
}
