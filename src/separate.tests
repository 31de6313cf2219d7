import random
import ./samples { hostel_of, requests_of }

fn outcome(
  rooms: Str,
  pupils: [Text],
  rows: [Text],
  dead_end_limit: Int = usual_dead_end_limit,
) -> Outcome {
  hostel = hostel_of(rooms, pupils)
  requests = requests_of(hostel, rows)
  var layout = Layout(hostel, requests)
  result = place(edit layout, dead_end_limit)
  if result is :found {
    for (girl, other) in requests.pairs { expect layout.room(girl) != layout.room(other) }
    expect layout.shortage() is none
  }

  result
}

fn girls(count: Size) -> List<Text> { List.filled_by(count, girl => "G{girl},2") }

// Requests that keep each of the first `count` girls from all of the others.
fn feud(count: Size) -> List<Text> {
  var rows = List<Text>()
  for girl in 0..count {
    for other in 0..girl { rows.push("G{girl},G{other}") }
  }

  rows
}

expect outcome("lh lh lh", girls(6), feud(3)) == :found
expect outcome("lhl lhl", girls(6), feud(3)) == :impossible
expect outcome("lh ".repeat(12), girls(13), feud(13)) == :impossible

test "a request can clash with the needs of girls who made none" {
  expect outcome("ll hh", ["G0,2", "G1,2", "G2,2,,,low", "G3,2,,,low"], feud(2)) == :impossible
}

test "a few impossible requests are found among many easy ones" {
  pupils = girls(60) + ["A,2,,,ground", "B,2,,,ground", "C,2,,,ground"]
  rows = List.filled_by(59, girl => "G{girl},G{girl + 1}") + ["A,B;C", "B,C"]
  expect outcome("LHLH LHLH " + "lhlh ".repeat(14), pupils, rows) == :impossible
}

test "fills a few large dormitories, despite many requests" {
  count = each(2, 3, 4)
  var rng = random.new(each(0..5)), rows = List<Text>()
  for _ in 0..100 {
    girl = rng.below(120)
    other = rng.below(120)
    if girl % count != other % count { rows.push("G{girl},G{other}") }
  }

  expect outcome("{"l".repeat(120 / count)} ".repeat(count), girls(120), rows) == :found
}

test "reaching the limit on dead ends isn't called impossible" {
  rooms = "ll lll llll lllll llllll"
  expect outcome(rooms, girls(6), feud(6), dead_end_limit: 20) == :gave_up
  expect outcome(rooms, girls(6), feud(6)) == :impossible
}
