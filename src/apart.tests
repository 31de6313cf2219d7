import ./samples { hostel_of, requests_of }

fn three_girls() -> Hostel { hostel_of("LH lh", ["Asha,2", "Neema,2", "Zuri,2"]) }

fn mistakes(text: Str) -> List<Text> {
  _ = read(text, three_girls()) catch e { return e.all.map(it => "{it.row}: {it.message}") }
  []
}

test "a request binds both girls, and nobody else" {
  requests = requests_of(three_girls(), ["zuri,Asha; NEEMA"])
  expect requests.separates(2, 0) and requests.separates(0, 2) and requests.separates(1, 2)
  expect not requests.separates(0, 1)
}

expect mistakes("pupil,apart from,note\nAsha,Zuri,told the nurse\n") == []
expect mistakes("pupil,apart from\n") == []

test "a request that can't be read is refused, without naming anyone" {
  expect mistakes(
    "pupil,apart from,and\nAsah,Zuri\nAsha,Neema;Zurri\nAsha,\nAsha,asha\nAsha,Zuri,Neema"
  )
    == [
      "2: the name under \"pupil\" isn't a pupil's",
      "3: a name under \"apart from\" isn't a pupil's",
      "4: \"apart from\" is blank",
      "5: a girl can't be kept apart from herself",
      "6: only the columns pupil, apart from and note can be filled in",
    ]
  expect mistakes("Asha,Zuri\n") == ["1: no column is headed \"pupil\""]
}

fn mistakes_with_full_names(text: Str) -> List<Text> {
  hostel = hostel_of("llll", ["Imani Ngowi,1", "Pendo Shayo,2", "Asha Juma,4", "Mwajuma Said,3"])
  _ = read(text, hostel) catch e { return e.all.map(it => "{it.row}: {it.message}") }
  []
}

test "a name that slips into the note is refused, and not lost" {
  separator = each(",", ";")
  note = each(
    "Asha Juma",
    "ASHA  juma",
    "Asha",
    "Ahsa Juma",
    "Asha Jumma",
    "Juma Asha",
    "\"Asha; Mwajuma; Zuri\"",
    "and from Asha Juma too.",
    "keep out of Asha Juma’s room",
  )
  text = "pupil,apart from,note\nImani Ngowi,Pendo Shayo,{note}".replace(",", separator)
  expect mistakes_with_full_names(text) == [
    "2: the note seems to name another pupil: put her under \"apart from\", after a ;, or reword it",
  ]
}

test "a first name in the note is refused, even among other words" {
  note = each("and also Asha", "Asha and Mwajuma", "\"Asha, Mwajuma, Zuri\"", "and Asha Jumma")
  expect mistakes_with_full_names("pupil,apart from,note\nImani Ngowi,Pendo Shayo,{note}").size == 1
}

test "a note may mention the girls in its own request, or use a word that's also a name" {
  note = each("Pendo Shayo", "Imani is afraid of Pendo Shayo", "her guardian said so", "?")
  expect mistakes_with_full_names("pupil,apart from,note\nImani Ngowi,Pendo Shayo,{note}") == []
}

test "an initial, or a name that she shares with a girl in the request, doesn't name a third girl" {
  hostel = hostel_of("lll", ["Imani Ngowi,1", "Pendo Shayo,2", "Pendo A. Ngowi,3"])
  note = each("A long quarrel", "she says that Pendo hit her", "asked for by Mr Ngowi")
  expect read("pupil,apart from,note\nImani Ngowi,Pendo Shayo,{note}", hostel).pairs.size == 1
}

test "a misspelled name that slips into the note is refused, if the row has a cell too many" {
  expect mistakes("pupil,apart from,note\nAsha,Zuri,Nemea,").size == 1
}

test "a second note can't hide a name in the first" {
  expect mistakes("pupil,apart from,note,note\nAsha,Zuri,Neema,a quarrel")
    == ["1: more than one column is headed \"note\""]
}

// Each way to type "keep Asha from Neema and Zuri", however the columns are laid out.
test "a request is read whole or refused, and a refusal names nobody" {
  headings = each(
    "pupil,apart from",
    "pupil,apart from,note",
    "pupil,apart from,",
    "pupil,apart from,why",
    "pupil,apart from,,note",
    "note,pupil,apart from",
    "pupil,note,apart from",
    "apart from,pupil,note",
  )
  names = each(
    "Neema;Zuri",
    "Neema,Zuri",
    "Neema,,Zuri",
    "Neema Zuri",
    "\"Neema,Zuri\"",
    "Neema\nZuri",
    "Neema;,Zuri",
    "Neema, and Zuri",
  )
  row = headings
    .replace("note", "")
    .replace("why", "")
    .replace("pupil", "Asha")
    .replace("apart from", names)
  text = "{headings}\n{row}".replace(",", each(",", ";", "\t"))
  requests = read(text, three_girls()) catch e {
    for mistake in e.all {
      expect not ["asha", "neema", "zuri"].any(name => mistake.message.lower_ascii().contains(name))
    }

    return
  }

  expect requests.separates(0, 1) and requests.separates(0, 2)
}

// A word of the note is all that's left of a request that slipped, so one word has to be enough.
test "however a third girl is named in a note, the sheet is refused" {
  name = each(
    "Asha Juma",
    "Asha",
    "asha",
    "Juma",
    "JUMA",
    "Asha J.",
    "Asha Jumma",
    "Ahsa Juma",
    "Miss Said",
    "Asha/Mwajuma",
  )
  before = each("", "and ", "and also from ", "Pendo Shayo and ", "na pia ")
  after = each("", " too", "'s room", " (form 4)", " since they quarreled last term")
  text = "pupil,apart from,note\nImani Ngowi,Pendo Shayo,{before}{name}{after}"
  expect mistakes_with_full_names(text).size == 1
}

fn quoted(cell: Str) -> Text { "\"{cell.replace("\"", "\"\"")}\"" }

test "however it's spelled, a name that slips out of \"apart from\" is refused" (rest: Text) {
  (headings, row) = each(
    ("pupil,apart from,note", "Asha,Neema,?"),
    ("pupil,apart from,note", "Asha,Neema,?,# a quarrel"),
    ("pupil,apart from,why,note", "Asha,Neema,?"),
    ("note,pupil,apart from", "# a quarrel,Asha,Neema,?"),
    ("apart from,pupil,note", "Neema,?,Asha"),
    ("apart from,note,pupil", "Neema,?,Asha"),
  )
  name = each("Zuri", " z", "Ż", "'", ";", "?") + rest
  expect mistakes("{headings}\n{row.replace("?", quoted(name))}").size == 1
}

test "what a marked note says changes neither the requests nor the messages" (words: Text) {
  note = each("#", "  # ", "\u{a0}#Zuri;", "#\nZuri") + words
  layout = each(
    "pupil,apart from,note\nAsha,Neema,?",
    "note,pupil,apart from\n?,Asha,Neema",
    "pupil,note,apart from\nAsha,?,Neema",
  )
  text = layout.replace("?", quoted(note))
  if note.has(',') and (note.has('\n') or note.has('\r')) {
    expect mistakes(text) == [
      "2: a cell runs over several lines, and may hide a row: look for a stray \", or put the cell on one line",
    ]
  } else {
    expect read(text, three_girls()).pairs == Set.of([(0, 1)])
    expect mistakes(text.replace("Asha", "Ahsa")) == ["2: the name under \"pupil\" isn't a pupil's"]
  }
}
