// Where each crown puts its petals.
import ../rules/forms { Crown }

// A petal is turned by `degrees` from straight up. Those underneath are drawn darker.
pub data Placement { degrees: F64, length: F64, width: F64, is_underneath: Bool = false }

// The petals are in the order that they're drawn, from the back to the front.
pub fn placements(crown: Crown) -> List<Placement> {
  match crown {
    :simple => ring(5, 1.0, 1.15)
    :compass => underneath(ring(4, 0.72, 0.7, offset: 0.5)) + ring(4, 1.05, 0.75)
    :wheel => underneath(ring(7, 1.0, 0.5, offset: 0.5)) + ring(7, 1.0, 0.5)
    :double => underneath(ring(6, 1.0, 1.05, offset: 0.5)) + ring(6, 0.74, 0.8)
    :moth => underneath(
      [Placement { degrees: 0.0, length: 0.8, width: 0.4 }] + wings(132.0, 0.82, 0.85)
    )
      + [Placement { degrees: 180.0, length: 1.02, width: 0.36 }]
      + wings(58.0, 1.08, 1.35)
    :pompon =>
      underneath(ring(12, 1.0, 0.62)) + ring(12, 0.8, 0.5, offset: 0.5) + ring(8, 0.56, 0.46)
  }
}

// The offset is a fraction of the angle between two petals.
fn ring(count: Size, length: F64, width: F64, offset: F64 = 0.0) -> List<Placement> {
  List.filled_by(count, i => Placement {
    degrees: (F64(i) + offset) * 360.0 / F64(count),
    length,
    width,
  })
}

// A negative width mirrors a petal.
fn wings(degrees: F64, length: F64, width: F64) -> List<Placement> {
  [Placement { degrees, length, width }, Placement { degrees: -degrees, length, width: -width }]
}

fn underneath(petals: [Placement]) -> List<Placement> {
  petals.map(petal => Placement { ..petal, is_underneath: true })
}

pub fn Placement.transform(self) -> Text {
  "rotate({@degrees.to_fixed(1)}) scale({@width} {@length})"
}

expect Crown.all.map(crown => placements(crown).size) == [5, 8, 14, 12, 6, 32]
