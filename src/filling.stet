// Fills the rooms so that the most newcomers have a senior and then the fewest girls move, once
// it's been decided which rooms are to have seniors. That's a flow of least cost, from the girls to
// the beds, so it's exact however large the dormitories are.
import graph
import ./hostel { Hostel }
import ./layout { Layout }

// Compared a field at a time. Unlike a draft's flaws, it counts the moves that are allowed too.
pub data Score { without_senior: Int, moves: Int }

pub Score is Ordered

// Which rooms are to have seniors. For each room, it has the earliest year that its senior may be
// in, or 0 if it needn't have one. A newcomer only counts as having a senior if she's in an earlier
// year than her room's.
pub data Staffing { years: List<Size> }

pub data Filling { room_of: List<Size>, score: Score }

// What the flow knows of a girl, apart from her home.
data Profile { needs_low: Bool, newcomer_year: Size?, senior_year: Size?, open_rooms: List<Size> }

data Edge { from: Size, to: Size, capacity: Int, cost: Int = 0 }

// Each unit of flow goes from the source to the sink, and fills one of the free beds.
type Network { nodes: Size, edges: List<Edge> = [], free_beds: Int = 0 }

// The waiting girls who have one profile.
data Group { girls: List<Size>, entrances: List<Entrance> }

// A group has two edges into a room, since those who live there enter for less than those who move
// in. These are their positions among the network's edges.
data Entrance { room: Size, staying: Size, moving: Size }

const source = 0
const sink = 1
const empty_beds = 2

// Each room has three nodes.
fn low_bunks(room: Size) -> Size { 3 + 3 * room }
fn beds(room: Size) -> Size { 4 + 3 * room }
fn seniors_bed(room: Size) -> Size { 5 + 3 * room }

// Finds rooms for the waiting girls, giving none a room that she's `barred` from, or returns none
// if that can't be done. It overlooks two things: requests between two waiting girls, and whether
// a low bunk is left for a waiting senior. So no plan with this staffing has a lower score.
pub fn fill(layout: Layout, staffing: Staffing, barred: [(Size, Size)]) -> Filling? {
  var network = try network_of_beds(layout, staffing), groups = List<Group>()
  for profile, girls in waiting_by_profile(layout, barred) {
    groups.push(network.add_group(layout.hostel, staffing, profile, girls))
  }

  flows = try network.cheapest_flows()
  room_of = rooms_from(flows, layout, groups)
  Filling { score: score_of(layout.hostel, staffing, room_of), room_of }
}

// Returns a network that has no girls yet, or none if the free beds are too few.
fn network_of_beds(layout: Layout, staffing: Staffing) -> Network? {
  var network = Network { nodes: low_bunks(layout.shapes.size) }
  for room, shape in layout.shapes {
    held = Int(is_vacant(layout, staffing, room))
    free = layout.free_beds(room)
    if free < held { return none }
    network.free_beds += free
    low = shape.low_beds - layout.low_needed[room]
    network.edges.push(Edge { from: low_bunks(room), to: beds(room), capacity: low })
    network.edges.push(Edge { from: beds(room), to: sink, capacity: free - held })
    network.edges.push(Edge { from: seniors_bed(room), to: sink, capacity: held })
    network.edges.push(Edge { from: empty_beds, to: beds(room), capacity: free })
  }

  // Every bed has to be filled, if only with nobody, so that a senior's can't be left empty.
  spare = network.free_beds - layout.room_of.count(room => room is none)
  if spare < 0 { return none }
  network.edges.push(Edge { from: source, to: empty_beds, capacity: spare })
  network
}

// Whether the room is to have a senior, and hasn't got her yet.
fn is_vacant(layout: Layout, staffing: Staffing, room: Size) -> Bool {
  pupils = layout.hostel.pupils
  staffing.years[room] > 0
    and not layout.members[room].any(
      girl => pupils[girl].role is :senior and pupils[girl].year >= staffing.years[room]
    )
}

fn waiting_by_profile(layout: Layout, barred: [(Size, Size)]) -> Map<Profile, List<Size>> {
  var groups = Map<Profile, List<Size>>()
  for girl, pupil in layout.hostel.pupils {
    if layout.room_of[girl] is not none { continue }
    var open_rooms: List<Size> = List.filled_by(layout.shapes.size, room => room)
    open_rooms.retain(room => layout.can_enter(girl, room) and not barred.has((girl, room)))
    profile = Profile {
      needs_low: pupil.needs.low_bunk,
      newcomer_year: if pupil.role is :newcomer { pupil.year } else { none },
      senior_year: if pupil.role is :senior { pupil.year } else { none },
      open_rooms,
    }

    groups.get_or_insert(profile, []).push(girl)
  }

  groups
}

fn Network.add_group(
  edit self,
  hostel: Hostel,
  staffing: Staffing,
  profile: Profile,
  girls: [Size],
) -> Group {
  node = @add_node()
  @edges.push(Edge { from: source, to: node, capacity: girls.size })
  var entrances = List<Entrance>()
  for room in profile.open_rooms {
    var door = if profile.needs_low { low_bunks(room) } else { beds(room) }
    if profile.senior_year is some(year) and year >= staffing.years[room] > 0 {
      // One of them may be the room's senior, and any others take ordinary beds.
      fork = @add_node()
      @edges.push(Edge { from: fork, to: door, capacity: girls.size })
      @edges.push(Edge { from: fork, to: seniors_bed(room), capacity: 1 })
      door = fork
    }

    // As many as live there can enter without a move. A senior is worth more than all moves.
    lacks_senior = profile.newcomer_year is some(year) and year >= staffing.years[room]
    cost = if lacks_senior { hostel.pupils.size + 1 } else { 0 }
    residents = girls.count(girl => hostel.pupils[girl].home_room == room)
    staying = @add_edge(Edge { from: node, to: door, capacity: residents, cost })
    moving = @add_edge(Edge { from: node, to: door, capacity: girls.size, cost: cost + 1 })
    entrances.push(Entrance { room, staying, moving })
  }

  Group { girls, entrances }
}

fn Network.add_node(edit self) -> Size {
  @nodes += 1
  @nodes - 1
}

fn Network.add_edge(edit self, edge: Edge) -> Size {
  @edges.push(edge)
  @edges.size - 1
}

// Returns what each edge carries, or none if they can't fill every free bed.
fn Network.cheapest_flows(self) -> List<u32>? {
  solver = graph.Network.from_edges(@nodes, @edges.map(edge => (Int(edge.from), Int(edge.to))))
    else panic("every edge joins two of the nodes")
  capacities = @edges.map(edge => u32(edge.capacity))
  costs = @edges.map(edge => u32(edge.cost))
  flow = solver.min_cost_flow(source, sink, capacities, costs, @free_beds)
  if flow.total == @free_beds { flow.edge_flows } else { none }
}

// Returns every girl's room, given what each edge carries.
fn rooms_from(flows: [u32], layout: Layout, groups: [Group]) -> List<Size> {
  var room_of = copy layout.room_of
  for group in groups {
    var places = List<Size>()
    for entrance in group.entrances {
      places.grow_by(Size(flows[entrance.staying] + flows[entrance.moving]), entrance.room)
    }

    share_out(layout.hostel, group.girls, places, edit room_of)
  }

  room_of.map(room => room else panic("the flow has a place for every girl"))
}

// Gives each girl one of the `places`, which is in her own room while any is left there.
fn share_out(hostel: Hostel, girls: [Size], take places: List<Size>, edit room_of: [Size?]) {
  for girl in girls {
    if hostel.pupils[girl].home_room is some(home) and places.find(home) is some(at) {
      room_of[girl] = places.swap_remove(at)
    }
  }

  for girl in girls {
    if room_of[girl] is none { room_of[girl] = places.pop() }
  }
}

pub fn score_of(hostel: Hostel, staffing: Staffing, room_of: [Size]) -> Score {
  var score = Score { without_senior: 0, moves: 0 }
  for girl, pupil in hostel.pupils {
    room = room_of[girl]
    if pupil.role is :newcomer and pupil.year >= staffing.years[room] { score.without_senior += 1 }
    if pupil.home_room is some(home) and home != room { score.moves += 1 }
  }

  score
}
