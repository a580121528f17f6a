// The chart of the islands that this one's flowers have come from.
import browser
import extra/zoomable { Zoom, Zoomable }
import ../art/flower { Head }
import ../art/stamp { Stamps }
import ../rules/chart { Mark, Point }
import ../rules/forms { look_of }
import ../rules/island { Island }
import ../rules/isles { Isle }

// A name's size in the drawing, and the least size in pixels that the chart opens with.
const name_size = 14.0
const readable_size = 13.0

pub view SeaChart(here: Island) {
  // The map's size on the screen, in pixels.
  var width = 960.0, height = 480.0
  var zoom = Zoom()

  live drawn = chart.draw(here.register)
  live half = @drawn.half_size(@width / @height)
  live readable_scale = max(1.0, readable_size / name_size * 2.0 * @half.x / @width)
  live others = @drawn.marks.size - 1

  task open_on_home {
    restart on @readable_scale

    @zoom = Zoom(@readable_scale)
  }

  fn measure(map: HTMLElement) {
    box = map.get_bounding_client_rect()
    if box.width > 0.0 and box.height > 0.0 { (@width, @height) = (box.width, box.height) }
  }

  <section class="sheet sea-chart">
    <h2>
      "The known sea " <small>{@others.with_noun("other island", "other islands")}</small>
    </h2>
    <p class="aside">
      if @others == 0 {
        "So far there’s only you. Every parcel and every sailor’s seed adds the islands that it has visited."
      } else {
        "Each island wears the last flower that came to you by way of it."
      }
    </p>
    <Zoomable
      label="The chart"
      zoom={edit @zoom}
      most={8.0 * @readable_scale}
      on.mount={ResizeObserver(_ => measure(element)).observe(element)}
    >
      <svg
        class="chart-drawing"
        viewBox="{-@half.x} {-@half.y} {2.0 * @half.x} {2.0 * @half.y}"
        font-size={name_size}
        role="img"
        aria-label="The routes between the islands whose stamps follow"
      >
        <Rhumbs half={@half}/>
        for leg in @drawn.legs key leg {
          <path class="leg" d={course(@drawn.marks[leg.from].at, @drawn.marks[leg.to].at)}/>
        }
        for mark in @drawn.marks { <Landfall here={here} mark={mark}/> }
      </svg>
    </Zoomable>
    <Stamps route={@drawn.marks.map(mark => mark.isle)}/>
  </section>
}

// A course bends a little to one side.
fn course(from: Point, to: Point) -> Text {
  bend = Point {
    x: (from.x + to.x) / 2.0 + (to.y - from.y) / 6.0,
    y: (from.y + to.y) / 2.0 - (to.x - from.x) / 6.0,
  }

  "M{from.x} {from.y}Q{bend.x} {bend.y} {to.x} {to.y}"
}

// The paper, and a compass rose with lines that run out from it.
view Rhumbs(half: Point) {
  <rect class="chart-paper" x={-half.x} y={-half.y} width={2.0 * half.x} height={2.0 * half.y}/>
  <g transform="translate({-0.87 * half.x} {0.72 * half.y}) scale({half.x / 480.0})">
    for point in 0..32 {
      <path class="rhumb" d="M0 0V-2400" transform="rotate({F64(point) * 11.25})"/>
    }
    <circle class="rose-ring" r="30"/>
    for point in [1, 3, 5, 7, 0, 2, 4, 6] {
      <g transform="rotate({point * 45}) scale({if point % 2 == 0 { 1.0 } else { 0.65 }})">
        <path class="rose-point" d="M0 0L-7-7L0-42L7-7Z"/>
        <path class="rose-shade" d="M0 0V-42L7-7Z"/>
      </g>
    }
    <text y="-47">"N"</text>
  </g>
}

view Landfall(here: Island, mark: Mark) {
  live is_home = mark.isle == here.home()

  <g class="landfall-mark" class.home={@is_home} transform="translate({mark.at.x} {mark.at.y})">
    <path
      class="coast"
      d={coastline(mark.isle)}
      transform="scale({if @is_home { 1.3 } else { 1.0 }})"
    />
    if mark.gift is some(gift) {
      <g transform="translate(0 -8) scale(0.23)"><Head look={look_of(here.genome(gift))}/></g>
    } else {
      <path class="cross" d="M-9-9L9 9M9-9L-9 9"/>
    }
    <text y={if @is_home { 50 } else { 42 }}>
      {mark.isle.name()}
    </text>
  </g>
}

// An island's name gives its coast two sets of bays, so it has the same shape on everyone's chart.
fn coastline(isle: Isle) -> Text {
  corners = List.filled_by(48, step => {
    angle = F64(step) * 0.1309
    swell = 1.0
      + 0.16 * (3.0 * angle + F64(isle.middle)).sin()
      + 0.1 * (F64(4 + isle.first % 3) * angle + F64(isle.last)).sin()
    "{(40.0 * swell * angle.cos()).to_fixed(1)} {(22.0 * swell * angle.sin()).to_fixed(1)}"
  })

  "M{corners.join("L")}Z"
}
