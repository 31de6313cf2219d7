import ./hostel { Room }
import ./samples { mistakes_of, stray_quote }

fn mistakes(text: Str) -> List<Text> { mistakes_of(() => read(text)) }

test "gathers a room's beds, wherever their rows are" {
  building = read("room,floor,bed,bunk\nTembo,Ground,1,low\nSimba,1,1,Low\ntembo,0,2,high\n")
  expect building.rooms == [
    Room { name: "Tembo", is_ground: true, beds: [0, 2] },
    Room { name: "Simba", is_ground: false, beds: [1] },
  ]
  expect building.beds == [
    Bed { room: 0, name: "1", is_low: true },
    Bed { room: 1, name: "1", is_low: true },
    Bed { room: 0, name: "2", is_low: false },
  ]
}

test "reports every row that's wrong" {
  rows = "A,0,1,low\nA,upper,2,low\na,0,1,high\nB,,1,low\nB,0,1,top\n,0,1,low\n"
  expect mistakes("room,floor,bed,bunk\n{rows}") == [
    "3: an earlier row has room A on another floor",
    "4: room a already has a bed 1",
    "5: \"floor\" should be ground, upper or a number, not \"\"",
    "6: \"bunk\" should be low or high, not \"top\"",
    "7: \"room\" is blank",
  ]
}

test "a bed is closed by yes, in any case" {
  building = read("Closed,room,floor,bed,bunk\nyes,A,0,1,low\n,A,0,2,low\n YES ,A,0,3,low")
  expect building.beds.map(bed => bed.is_closed) == [true, false, true]
}

test "any other word under \"closed\" is refused, and so is a second such column" {
  word = each("no", "y", "closed", "yes;yes")
  expect mistakes("room,floor,bed,bunk,closed\nA,0,1,low,{word}")
    == ["2: \"closed\" should be yes or blank, not \"{word}\""]
  expect mistakes("room,floor,bed,bunk,closed,Closed")
    == ["1: more than one column is headed \"closed\""]
}

test "stray quotes can't make headings of a row that has the word closed" {
  expect mistakes("room,floor,bed,bunk,\"remark\nA\",0,1,low,closed\nA,0,2,low")
    == ["1: {stray_quote}"]
}
