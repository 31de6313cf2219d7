// The bed lists, which go up on the wall. They show no wishes, needs or moves. Nothing here is
// given the requests to be kept apart, and it has to stay that way.
import unicode
import ./findings
import ./plan { Plan }

pub fn bed_lists(plan: Plan) -> Text uses nothing {
  var text = "BED LISTS\n"
  for room in plan.hostel.rooms {
    text.add("\nRoom {room.name}{if room.is_ground { " (ground floor)" } else { "" }}\n")
    text.add(unicode.format_table(room.beds.map(bed => bed_line(plan, bed)), []))
  }

  text
}

fn bed_line(plan: Plan, number: Size) -> List<Text> {
  bed = plan.hostel.beds[number]
  place: List<Text> = ["  bed {bed.name}", if bed.is_low { "low" } else { "high" }]
  girl = plan.beds.find(number) else return place + ["-"]
  pupil = plan.hostel.pupils[girl]
  role: Text = if pupil.role is :newcomer {
    ", new"
  } else if findings.is_acting_senior(plan, girl) {
    ", senior"
  } else {
    ""
  }

  place + [pupil.name, "year {pupil.year}{role}"]
}
