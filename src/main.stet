// The command: it reads the matron's sheets, and prints what the other modules make of them.
import cli
import io
import ./apart
import ./beds_sheet
import ./planner
import ./posted
import ./pupils_sheet
import ./report
import ./sheet

// Forms dormitory rooms from the pupils' wishes.
data Options {
  beds: cli.File,  // a CSV file with the columns room, floor, bed, bunk
  // a CSV file with the columns name, year, role, study, needs, wishes, room, bed
  pupils: cli.File,
  apart: cli.File,  // a confidential CSV file with the columns pupil, apart from
  moves: Size?,     // how many settled girls may be moved for wishes (default: one in ten, or two)
}

// APART isn't optional, so that the requests can't be left out by mistake.
Options is cli.Cli {
  beds as "BEDS", pupils as "PUPILS", apart as "APART", moves as "--moves N"
}

table Trouble | exit_code: u8 {
  no_plan     | 1
  bad_input   | 2
  lost_output | 3
}

data Stop { trouble: Trouble, messages: List<Text> }

fn load<T: Owned>(file: cli.File, parse: fn([u8]) -> T fails sheet.Mistakes) -> T {
  bytes = io.read(file.path()) catch e {
    fail Stop { trouble: :bad_input, messages: [e.unquoted()] }
  }

  parse(bytes) catch mistakes {
    messages = mistakes.all.map(mistake => "{file.path()}, row {mistake.row}: {mistake.message}")
    fail Stop { trouble: :bad_input, messages }
  }
}

fn print(text: Str) {
  io.with_stdout(add => add(text)) catch e {
    fail Stop { trouble: :lost_output, messages: [e.unquoted()] }
  }
}

fn run(options: Options) {
  building = load(options.beds, bytes => beds_sheet.read(bytes))
  hostel = load(options.pupils, bytes => pupils_sheet.read(bytes, building))
  requests = load(options.apart, bytes => apart.read(bytes, hostel))
  moves = options.moves else planner.usual_moves(hostel)
  plan = planner.make_plan(hostel, requests, moves) catch why {
    fail Stop { trouble: :no_plan, messages: ["no lists were made: {why}"] }
  }

  print("{posted.bed_lists(plan)}\n{report.for_matron(plan, requests)}")
}

fn main() -> u8 {
  options = cli.read<Options>("roommates") catch e { return cli.report(e) }
  run(options) catch stop {
    for message in stop.messages { io.print_error("roommates: {message}") }
    return stop.trouble.exit_code
  }

  0
}
