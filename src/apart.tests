import ./samples { hostel_of, requests_of }

fn three_girls() -> Hostel { hostel_of("LH lh", ["Asha,2", "Neema,2", "Zuri,2"]) }

fn mistakes(text: Str) -> List<Text> {
  _ = read(text, three_girls()) catch e { return e.all.map(it => "{it.row}: {it.message}") }
  []
}

test "a request binds both girls, and nobody else" {
  requests = requests_of(three_girls(), ["zuri,Asha; NEEMA"])
  expect requests.separates(2, 0) and requests.separates(0, 2) and requests.separates(1, 2)
  expect not requests.separates(0, 1)
}

expect mistakes("pupil,apart from,note\nAsha,Zuri,told the nurse\n") == []
expect mistakes("pupil,apart from\n") == []

test "a request that can't be read is refused, without naming anyone" {
  expect mistakes(
    "pupil,apart from,and\nAsah,Zuri\nAsha,Neema;Zurri\nAsha,\nAsha,asha\nAsha,Zuri,Neema"
  )
    == [
      "2: the name under \"pupil\" isn't a pupil's",
      "3: a name under \"apart from\" isn't a pupil's",
      "4: \"apart from\" is blank",
      "5: a girl can't be kept apart from herself",
      "6: only the columns pupil, apart from and note can be filled in",
    ]
  expect mistakes("Asha,Zuri\n") == ["1: no column is headed \"pupil\""]
}
