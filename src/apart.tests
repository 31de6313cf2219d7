import csv
import ./samples { hostel_of, mistakes_of, requests_of, stray_quote }

fn three_girls() -> Hostel { hostel_of("LH lh", ["Asha,2", "Neema,2", "Zuri,2"]) }

fn mistakes(text: Str) -> List<Text> { mistakes_of(() => read(text, three_girls())) }

test "a request binds both girls, and nobody else" {
  requests = requests_of(three_girls(), ["zuri,Asha; NEEMA"])
  expect requests.separates(2, 0) and requests.separates(0, 2) and requests.separates(1, 2)
  expect not requests.separates(0, 1)
}

expect mistakes("pupil,apart from,note\nAsha,Zuri,# told the nurse\n") == []
expect mistakes("pupil,apart from\n") == []

test "a request that can't be read is refused, without naming anyone" {
  expect mistakes(
    "pupil,apart from,and\nAsah,Zuri\nAsha,Neema;Zurri\nAsha,\nAsha,asha\nAsha,Zuri,Neema"
  )
    == [
      "2: the name under \"pupil\" isn't a pupil's",
      "3: a name under \"apart from\" isn't a pupil's",
      "4: \"apart from\" is blank",
      "5: a girl can't be kept apart from herself",
      "6: only the columns pupil, apart from and note can be filled in",
    ]
  expect mistakes("Asha,Zuri\n") == ["1: no column is headed \"pupil\""]
}

test "a request between girls who are fixed in one room is refused, naming no girl or room" {
  hostel = hostel_of("lll l", ["A,2,,,,,,,R0,1", "B,2,,,,,R0", "C,2,,,,,R1,,R0", "D,2,,,,,,,R1"])
  expect requests_of(hostel, ["A,B;D", "B,C", "D,C"]).pairs.size == 4
  clash = each("A,C", "C,B;A")
  expect mistakes_of(() => requests_of(hostel, ["A,B", clash]))
    == ["3: two girls who are to be kept apart are fixed in one room"]
}

test "a misspelled name that slips into the note is refused, if the row has a cell too many" {
  expect mistakes("pupil,apart from,note\nAsha,Zuri,Nemea,").size == 1
}

test "a second note can't hide a name in the first" {
  expect mistakes("pupil,apart from,note,note\nAsha,Zuri,Neema,a quarrel")
    == ["1: more than one column is headed \"note\""]
}

// Each way to type "keep Asha from Neema and Zuri", however the columns are laid out.
test "a request is read whole or refused, and a refusal names nobody" {
  headings = each(
    "pupil,apart from",
    "pupil,apart from,note",
    "pupil,apart from,",
    "pupil,apart from,why",
    "pupil,apart from,,note",
    "note,pupil,apart from",
    "pupil,note,apart from",
    "apart from,pupil,note",
  )
  names = each(
    "Neema;Zuri",
    "Neema,Zuri",
    "Neema,,Zuri",
    "Neema Zuri",
    "\"Neema,Zuri\"",
    "Neema\nZuri",
    "Neema;,Zuri",
    "Neema, and Zuri",
  )
  row = headings
    .replace("note", "")
    .replace("why", "")
    .replace("pupil", "Asha")
    .replace("apart from", names)
  text = "{headings}\n{row}".replace(",", each(",", ";", "\t"))
  requests = read(text, three_girls()) catch e {
    for mistake in e.all {
      expect not ["asha", "neema", "zuri"].any(name => mistake.message.lower_ascii().contains(name))
    }

    return
  }

  expect requests.separates(0, 1) and requests.separates(0, 2)
}

fn quoted(cell: Str) -> Text { "\"{cell.replace("\"", "\"\"")}\"" }

test "however it's spelled, a name that slips out of \"apart from\" is refused" (rest: Text) {
  (headings, row) = each(
    ("pupil,apart from,note", "Asha,Neema,?"),
    ("pupil,apart from,note", "Asha,Neema,?,# a quarrel"),
    ("pupil,apart from,why,note", "Asha,Neema,?"),
    ("note,pupil,apart from", "# a quarrel,Asha,Neema,?"),
    ("apart from,pupil,note", "Neema,?,Asha"),
    ("apart from,note,pupil", "Neema,?,Asha"),
  )
  name = each("Zuri", " z", "Ż", "'", ";", "?") + rest
  cell = sheet.key(csv.unescape_formula(name))
  if cell.is_empty() or cell.starts_with("#") { return }  // That's a note.
  expect mistakes("{headings}\n{row.replace("?", quoted(name))}").size == 1
}

// A spreadsheet puts ' before text that it could take for a number, and that isn't part of the
// cell.
expect mistakes("pupil,apart from,note\nAsha,Zuri,'#7\nAsha,Zuri,\"'\n\"") == []

test "what a marked note says changes neither the requests nor the messages" (words: Text) {
  note = each("#", "  # ", "\u{a0}#Zuri;", "#\nZuri") + words
  layout = each(
    "pupil,apart from,note\nAsha,Neema,?",
    "note,pupil,apart from\n?,Asha,Neema",
    "pupil,note,apart from\nAsha,?,Neema",
  )
  text = layout.replace("?", quoted(note))
  if note.has(',') and (note.has('\n') or note.has('\r')) {
    expect mistakes(text) == ["2: {stray_quote}"]
  } else {
    expect read(text, three_girls()).pairs == Set.of([(0, 1)])
    expect mistakes(text.replace("Asha", "Ahsa")) == ["2: the name under \"pupil\" isn't a pupil's"]
  }
}
