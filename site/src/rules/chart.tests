import ./samples { parcel_of }

fn chart_of(routes: [List<Int>]) -> Chart {
  var register = Register(Isle.numbered(9))
  for route in routes {
    _ = register.admit(parcel_of(:seed, "00 00 00 00 00 00", route))
  }

  draw(register)
}

test "each island is marked once, and each leg joins two stops in a row" {
  chart = chart_of([[1, 2], [3, 2], [9], [1, 2], [9, 4]])
  expect chart.marks.map(mark => mark.isle.number()) == [9, 2, 1, 3, 4]
  expect chart.marks.map(mark => mark.gift) == [none, 6, 6, 4, 7]
  expect chart.legs.map(leg => (leg.from, leg.to)) == [(1, 0), (2, 1), (3, 1), (4, 0)]
}

test "a hundred and twenty islands each have room, inside the chart, and stay where they were put" {
  routes: List<List<Int>> = List.filled_by(40, n => [100 + n * 700, 200 + n * 700, 300 + n * 700])
  (chart, earlier) = (chart_of(routes), chart_of(routes[..20]))
  expect chart.marks.size == 121 and chart.marks[..61] == earlier.marks
  half = chart.half_size(each(2.0, 0.7))
  for i, mark in chart.marks {
    expect mark.at.x.abs() + 85.0 < half.x and mark.at.y.abs() + 52.0 < half.y
    expect chart.marks[..i].all(other => other.at.distance_to(mark.at) >= 130)
  }
}

test "two thousand islands are charted within a test's time limit" {
  routes: List<List<Int>> = List.filled_by(400, n => List.filled_by(5, stop => 100 + n * 70 + stop))
  expect Set.of(chart_of(routes).marks.map(mark => "{mark.at.x} {mark.at.y}")).size == 2001
}
