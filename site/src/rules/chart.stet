// A chart of every island that's in a passport, with home in the middle.
//
// Islands have no real positions. Each is put on the free berth of a grid that's nearest to where
// its route points, so names never overlap, and an island never moves once it's drawn.
import ./isles { Isle }
import ./register { Id, Register }

pub const berth_width = 170.0
pub const berth_height = 105.0

// Headings that are this far apart never repeat, and stay well spread.
const golden_angle = 2.39996

pub data Point { x: F64, y: F64 }

// `gift` is the latest thing that came by way of this island.
pub data Mark { key isle: Isle, at: Point, gift: Id? = none }

// A leg joins two marks, which are given by their positions in the list.
pub data Leg { from: Size, to: Size }

pub data Chart { marks: List<Mark>, legs: List<Leg> = [] }

pub fn draw(register: Register) -> Chart {
  var chart = Chart { marks: [Mark { isle: register.home, at: Point { x: 0.0, y: 0.0 } }] }
  for id, passport in register.passports {
    if passport.origin is :arrived(_, _) { chart.add_route(passport.route, id) }
  }

  chart
}

// A route ends at home, so it's followed backward from there.
fn Chart.add_route(edit self, route: [Isle], gift: Id) {
  var to: Size = 0
  for isle in reverse route {
    from = @marks.find_where(mark => mark.isle == isle) else @add_mark(isle, to)
    if from == to { continue }
    @marks[from].gift = gift
    if not @legs.has(Leg { from, to }) { @legs.push(Leg { from, to }) }
    to = from
  }
}

fn Chart.add_mark(edit self, isle: Isle, next_stop: Size) -> Size {
  near = @marks[next_stop].at
  (heading, reach) = if next_stop == 0 {
    (F64(@legs.count(leg => leg.to == 0)) * golden_angle - 0.4, 1.7)
  } else {
    (near.y.atan2(near.x) + F64(isle.first - 15) / 20.0, 1.0)
  }

  aim = Point {
    x: near.x + heading.cos() * reach * berth_width,
    y: near.y + heading.sin() * reach * berth_height,
  }

  @marks.push(Mark { isle, at: @free_berth_near(aim) })
  @marks.size - 1
}

fn Chart.free_berth_near(self, aim: Point) -> Point {
  // This many rings hold several berths for every island.
  rings = 3 + F64(@marks.size).sqrt().to_int_clamped(0, 1000)
  taken = Set.of(@marks.map(mark => mark.at.bits()))
  berths_within(rings)
      .filter(berth => not taken.has(berth.bits()))
      .min_by(berth => berth.distance_to(aim))
    else panic("there are more berths than islands")
}

// Every other row is shifted, as bricks are.
fn berths_within(rings: Int) -> List<Point> {
  var berths = List<Point>()
  for row in -rings..=rings {
    for column in -rings..=rings {
      berths.push(Point {
        x: (F64(column) + F64(row.abs() % 2) / 2.0) * berth_width,
        y: F64(row) * berth_height,
      })
    }
  }

  berths
}

// A float can't be in a Set. Berths are exact, so their bits tell them apart.
fn Point.bits(self) -> (u64, u64) { (@x.bits(), @y.bits()) }

fn Point.distance_to(self, other: Point) -> Int {
  (@x - other.x).hypot(@y - other.y).to_int_clamped(0, Int.max_value())
}

// Returns how far the chart reaches from home, across and down. `shape` is its width over its
// height.
pub fn Chart.half_size(self, shape: F64) -> Point {
  var across = 480.0
  for mark in @marks {
    across = max(
      across,
      max(mark.at.x.abs() + 0.7 * berth_width, shape * (mark.at.y.abs() + 0.7 * berth_height)),
    )
  }

  Point { x: across, y: across / shape }
}
