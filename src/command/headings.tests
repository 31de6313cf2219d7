// Columns that the command doesn't know, and those that the matron has marked as her own.
import server/scenarios { read_file, run_command }
import /src/main {
  Sheets, four_beds, three_beds, three_girls, with_fixes, with_tool, with_villages,
}
import /src/samples { stray_quote }

fn unknown_heading(heading: Str) -> Text {
  "the heading \"{heading}\" isn't known: correct it, or mark a column of your own with #"
}

const requests_go_elsewhere = ". Requests to be kept apart go in the confidential sheet"

test "a request in the pupils' sheet stops the run" with scenarios {
  roll = """
    name,year,role,study,needs,wishes,room,bed,apart from
    Asha Juma,2,,,,,Tembo,1,Neema Mbwambo
    Neema Mbwambo,2,,,,,Tembo,2,
    """
  with_tool(() => {
    Sheets { ..three_girls, pupils: roll }.expect_mistakes([
      "pupils, row 1: {unknown_heading("apart from")}{requests_go_elsewhere}",
    ])
  })
}

test "a misspelled heading stops the run" with scenarios {
  building = four_beds.replace("bunk", "bunk,closed?").replace("Twiga,1,1,low", "Twiga,1,1,low,yes")
  roll = "{with_fixes.replace("fixed bed", "fixed bunk")}\nAsha Juma,2,,,,,,,Tembo,2\n"
  with_tool(() => {
    Sheets { ..three_girls, beds: building }.expect_mistakes([
      "beds, row 1: {unknown_heading("closed?")}",
    ])
    Sheets { ..three_girls, pupils: roll }.expect_mistakes([
      "pupils, row 1: {unknown_heading("fixed bunk")}{requests_go_elsewhere}",
    ])
  })
}

test "each unknown heading is named as it was typed, even over an empty column" with scenarios {
  beds = "\n{three_beds.replace("bunk", "bunk, Net ,,# ok,Paint #")}"
  with_tool(() => {
    Sheets { ..three_girls, beds }.expect_mistakes([
      "beds, row 2: {unknown_heading("Net")}",
      "beds, row 2: {unknown_heading("Paint #")}",
    ])
  })
}

test "stray quotes and missing headings are reported before unknown ones" with scenarios {
  with_tool(() => {
    with_villages("Moshi", "\"", "\"", heading: "village")
      .expect_mistakes(["pupils, row 3: {stray_quote}"])
    Sheets { ..three_girls, beds: three_beds.replace("bunk", "bunks") }.expect_mistakes([
      "beds, row 1: no column is headed \"bunk\"",
    ])
  })
}

test "a column with # may stand anywhere, changes nothing and is saved" with scenarios {
  building = """
    room,floor,bed,bunk, # closed
    Tembo,ground,1,low,yes
    Tembo,ground,2,high,
    Twiga,1,1,low,last year
    """
  roll = """
    #,name,year,role,study,needs,wishes,room,bed,# village
    1,Imani Ngowi,2,,,low;ground,,Tembo,1,"Box 12
    Moshi"
    2,Pendo Shayo,2,,,,,Tembo,2,"Mwika, Moshi"
    3,Asha Juma,2,,,,,Twiga,1,Same

    """
  with_tool(() => {
    plain = three_girls.run("--post wall --save next")
    expect plain.exit_code == 0
    expect Sheets { beds: building, pupils: roll }.run("--save next") == plain
    expect read_file("next") == roll
    expect run_command("beds next apart --moves 0") == plain
  })
}
