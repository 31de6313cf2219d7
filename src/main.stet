// The command: it reads the matron's sheets, and prints what the other modules make of them.
import cli
import io
import ./apart
import ./beds_sheet
import ./plan as plans
import ./planner
import ./posted
import ./pupils_sheet
import ./report
import ./sheet

// Forms dormitory rooms from the pupils' wishes. In BEDS and PUPILS, begin the heading of any
// column of your own with #.
data Options {
  beds: cli.File,  // a CSV file with the columns room, floor, bed, bunk, and optionally closed
  // a CSV file with the columns name, year, role, study, needs, wishes, room, bed, and optionally
  // fixed room, fixed bed
  pupils: cli.File,
  apart: cli.File,  // a confidential CSV file with the columns pupil, apart from
  moves: Size?,     // how many settled girls may be moved for wishes (default: one in ten, or two)
  post: cli.File?,  // also write the bed lists alone to FILE, to print and post
  save: cli.File?,  // write a copy of PUPILS to FILE, with the new rooms and beds filled in
}

// APART isn't optional, so that the requests can't be left out by mistake.
Options is cli.Cli {
  beds as "BEDS",
  pupils as "PUPILS",
  apart as "APART",
  moves as "--moves N",
  post as "--post FILE",
  save as "--save FILE"
}

table Trouble | exit_code: u8 {
  no_plan     | 1
  bad_input   | 2
  lost_output | 3
}

data Stop { trouble: Trouble, messages: List<Text> }

// One of the matron's files.
data Input { name: Text, bytes: List<u8> }

fn stop(trouble: Trouble, message: Str) -> Stop { Stop { trouble, messages: [message] } }

fn load(file: cli.File) -> Input {
  bytes = io.read(file.path()) catch e { fail stop(:bad_input, e.unquoted()) }
  Input { name: "{file.path()}", bytes }
}

fn Input.parse<T: Owned>(self, read: fn([u8]) -> T fails sheet.Mistakes) -> T {
  read(@bytes) catch mistakes {
    messages = mistakes.all.map(mistake => "{@name}, row {mistake.row}: {mistake.message}")
    fail Stop { trouble: :bad_input, messages }
  }
}

fn refuse_if_same(output: cli.File?, other: cli.File?) {
  (some(first), some(second)) = (output, other) else return
  is_same = io.is_same_file(first.path(), second.path()) catch e {
    fail stop(:bad_input, e.unquoted())
  }

  if is_same {
    fail stop(:bad_input, "{first.path()} is named twice, and would be overwritten")
  }
}

// Who may read an output that's a new file. One that's already there keeps its permissions.
type Readers = usual | owner_only

fn write(output: cli.File, text: Str, readers: Readers) {
  {
    if readers is :owner_only and io.stat(output.path()) is none {
      io.save_private(output.path(), text)
    } else {
      io.save_or_print(output.path(), add => add(text))
    }
  } catch e {
    fail stop(:lost_output, e.unquoted())
  }
}

fn print(lists: Str, matrons_report: Str) {
  io.with_stdout(add => add("{lists}\n{matrons_report}")) catch e {
    fail stop(:lost_output, e.unquoted())
  }
}

// So the claims on `run` cover all of the output, apart from --help and messages about mistakes.
claim never uses files except [files.read, write]
claim never uses Stdout except [write, print, cli.read, cli.report]
claim never uses write except [run]
claim never uses print except [run]

fn run(options: Options) {
  // The lists are of a plan that keeps the rules for the hostel and the requests that were read.
  claim before posted.bed_lists(shown) {
    last pupils_sheet.read(_, _) returned hostel
      and last apart.read(_, named) returned requests
      and named == hostel
      and shown.hostel == hostel
      and plans.keeps_the_rules(hostel, requests, shown.beds)
  }

  // No file gets the report or the requests, and only the one to be saved gets the pupils' sheet.
  claim before write(file, text, readers) {
    (last posted.bed_lists(_) returned lists and text == lists)
      or (identical(options.save, some(file))
        and readers is :owner_only
        and last pupils_sheet.with_plan(_, _) returned saved
        and text == saved)
  }

  // The report that's printed is about the same plan as the lists.
  claim before print(lists, matrons_report) {
    last posted.bed_lists(shown) returned posted_lists
      and last apart.read(_, _) returned requests
      and last report.for_matron(reported, heeded) returned text
      and lists == posted_lists
      and matrons_report == text
      and identical(reported, shown)
      and identical(heeded, requests)
  }

  claim if succeeds { print returned _ }

  for output in [options.post, options.save] {
    for input in [options.beds, options.pupils, options.apart] { refuse_if_same(output, input) }
  }

  refuse_if_same(options.save, options.post)

  building = load(options.beds).parse(bytes => beds_sheet.read(bytes))
  roll = load(options.pupils)
  hostel = roll.parse(bytes => pupils_sheet.read(bytes, building))
  requests = load(options.apart).parse(bytes => apart.read(bytes, hostel))
  moves = options.moves else planner.usual_moves(hostel)
  plan = planner.make_plan(hostel, requests, moves) catch why {
    has_fix = hostel.pupils.any(pupil => pupil.fix is not none)
    hint = if has_fix { "; a fixed place may be the cause" } else { "" }
    fail stop(:no_plan, "no lists were made: {why}{hint}")
  }

  lists = posted.bed_lists(plan)
  if options.post is some(file) { write(file, lists, :usual) }
  if options.save is some(file) {
    // Two names for a new file can't be seen to be the same until it exists. The lists are written
    // first, so that a file which is meant for the wall never holds the pupils' sheet.
    refuse_if_same(file, options.post)
    write(file, pupils_sheet.with_plan(roll.bytes, plan), :owner_only)
  }

  print(lists, report.for_matron(plan, requests))
}

fn main() -> u8 {
  options = cli.read<Options>("roommates") catch e { return cli.report(e) }
  run(options) catch stopped {
    for message in stopped.messages { io.print_error("roommates: {message}") }
    return stopped.trouble.exit_code
  }

  0
}
