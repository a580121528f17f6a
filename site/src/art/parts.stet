// The parts that flowers are made of. A page has dozens of flowers, so each part is drawn once, out
// of sight, and flowers refer to it by its id. Petals and leaves grow straight up from the origin,
// and are about 100 units long. Their colors are in styles/flowers.css.
import ../rules/forms { Color, Eye, Leaf, Marking, Petal }

table outline(petal: Petal) -> Str {
  :round  => "M0 0C-14-18-42-42-40-68C-38-90-18-100 0-100C18-100 38-90 40-68C42-42 14-18 0 0Z"
  :lance  => "M0 0C-20-18-34-44-24-66C-17-82-5-90 0-106C5-90 17-82 24-66C34-44 20-18 0 0Z"
  :heart  => "M0 0C-12-20-44-50-41-78C-39-102-10-108 0-84C10-108 39-102 41-78C44-50 12-20 0 0Z"
  :spoon  => "M0 0C-12-14-4-36-8-47C-12-57-29-61-29-77C-29-93-14-103 0-103C14-103 29-93 29-77C29-61 12-57 8-47C4-36 12-14 0 0Z"
  :fringe => "M0 0C-10-20-34-48-43-80L-29-70L-31-95L-18-77L-16-102L-6-80L0-106L6-80L16-102L18-77L31-95L29-70L43-80C34-48 10-20 0 0Z"
  :flame  => "M0 0C-26-12-40-40-29-64C-18-88 10-84 24-107C32-90 24-78 19-69C27-68 33-72 38-78C40-60 26-50 22-38C18-26 12-10 0 0Z"
}

pub view Parts() {
  <svg class="parts" aria-hidden="true">
    <defs>
      for color in Color.all { <Tints color={color}/> }
      for petal in Petal.all {
        <clipPath id="clip-{petal.name}"><path d={outline(petal)}/></clipPath>
        for marking in Marking.all {
          <g id="petal-{petal.name}-{marking.name}">
            <path d={outline(petal)}/>
            <g class="clip-{petal.name}"><Markings marking={marking}/></g>
            <path class="petal-edge" d={outline(petal)}/>
          </g>
        }
      }
      for eye in Eye.all { <g id="eye-{eye.name}"><EyeParts eye={eye}/></g> }
      for leaf in Leaf.all { <g id="leaf-{leaf.name}"><LeafParts leaf={leaf}/></g> }
    </defs>
  </svg>
}

view Tints(color: Color) {
  <linearGradient id="tint-{color.name}" class="color-{color.name}" x1="0" y1="1" x2="0" y2="0">
    <stop class="stop-throat" offset="0.1"/>
    <stop class="stop-body" offset="0.55"/>
    <stop class="stop-tip" offset="1"/>
  </linearGradient>
  <linearGradient id="shade-{color.name}" class="color-{color.name}" x1="0" y1="1" x2="0" y2="0">
    <stop class="stop-edge" offset="0.1"/>
    <stop class="stop-throat" offset="0.55"/>
    <stop class="stop-body" offset="1"/>
  </linearGradient>
}

// These run over the petal's edge, and are clipped to it.
view Markings(marking: Marking) {
  match marking {
    :plain => <path class="crease" d="M0-14V-58"/>
    :dipped => <path
      class="mark"
      d="M-50-62Q-36-78-25-68Q-12-80 0-66Q12-80 25-68Q36-78 50-62V-110H-50Z"
    />
    :veined => <path
      class="vein"
      d="M0-8V-98M0-22Q-22-42-34-72M0-22Q22-42 34-72M0-42Q-14-60-19-90M0-42Q14-60 19-90"
    />
    :freckled => {
      <path class="freckles" d="M0-36h0M-9-48h0M8-52h0M-2-63h0M-19-64h0M18-67h0"/>
      <path
        class="freckles fine"
        d="M-10-76h0M7-77h0M-26-77h0M26-80h0M-1-88h0M-18-88h0M16-89h0M17-54h0M-21-52h0"
      />
    }
    :banded => <path class="band" d="M-50-26L0-46L50-26M-50-44L0-64L50-44M-50-62L0-82L50-62"/>
    :peacock => {
      <path class="mark" d="M0-34C-4-48-18-56-18-69A18 17 0 0 1 18-69C18-56 4-48 0-34Z"/>
      <circle class="spark" cy="-69" r="11"/>
      <circle class="pupil" cy="-67" r="5.5"/>
    }
  }
}

view EyeParts(eye: Eye) {
  match eye {
    :button => {
      <circle class="gold" r="17"/>
      <path class="grains" d="M0 0h0M8 3h0M-8 3h0M0-9h0M5 10h0M-5 10h0M9-6h0M-9-6h0"/>
    }
    :starfish => {
      <path
        class="starfish"
        d="M0-29Q4-9 8-9T28-9Q10 2 11 5T17 24Q2 11 0 11T-17 24Q-12 8-11 5T-28-9Q-12-9-8-9T0-29Z"
      />
      for arm in 0..5 {
        <path class="dimples" d="M0-7h0M0-15h0" transform="rotate({arm * 72})"/>
      }
    }
    :pearls => {
      <circle class="pupil" r="19"/>
      for pearl in 0..9 {
        <circle class="pearl" cy="-19" r="6" transform="rotate({pearl * 40})"/>
      }
      <circle class="pearl" r="8"/>
    }
    :whiskers => {
      for whisker in 0..12 {
        <g transform="rotate({whisker * 30}) scale({if whisker % 2 == 0 { 1.0 } else { 0.72 }})">
          <path class="filament" d="M0 0Q-7-22 2-42"/>
          <circle class="gold" cx="2" cy="-42" r="4.5"/>
        </g>
      }
      <circle class="foliage" r="9"/>
    }
    :nautilus => {
      <circle class="pearl" r="23"/>
      <path
        class="whorl"
        d="M1 0a3 3 0 0 0-6 0a6.5 6.5 0 0 0 13 0a10.5 10.5 0 0 0-21 0a15 15 0 0 0 30 0a19 19 0 0 0-26-19"
      />
    }
    :lantern => {
      <circle class="glow" r="42"/>
      <circle class="glow" r="31"/>
      for ray in 0..8 {
        <path class="ray" d="M0-25V-36" transform="rotate({ray * 45 + 22})"/>
      }
      <circle class="gold" r="19"/>
      <path class="wick" d="M0-15Q2-2 15 0Q2 2 0 15Q-2 2-15 0Q-2-2 0-15Z"/>
    }
  }
}

view LeafParts(leaf: Leaf) {
  match leaf {
    :blade => {
      <path class="foliage" d="M0 0C-16-30-14-72 8-108C16-70 14-30 0 0Z"/>
      <path class="rib" d="M0-6Q-1-56 6-94"/>
    }
    :paddle => {
      <path class="foliage" d="M-2 0V-28C-40-26-38-92 0-94C38-92 40-26 2-28V0Z"/>
      <path class="rib" d="M0-26V-84M0-38L-19-52M0-38L19-52M0-56L-15-72M0-56L15-72"/>
    }
    :fern => {
      <path class="stalk" d="M0 0V-96"/>
      for row in 0..7 {
        <path
          class="foliage"
          d="M0 0Q-14 4-30-12Q-10-14 0 0Q14 4 30-12Q10-14 0 0Z"
          transform="translate(0 {-22 - row * 12}) scale({1.0 - F64(row) * 0.1})"
        />
      }
    }
    :holly => {
      <path
        class="foliage dark"
        d="M0 0Q-6-22-25-26Q-13-40-29-54Q-11-60-20-80Q-4-80 0-102Q4-80 20-80Q11-60 29-54Q13-40 25-26Q6-22 0 0Z"
      />
      <path class="rib" d="M0-6V-86"/>
      <path class="berries" d="M-7-12h0M6-15h0M-1-23h0"/>
    }
    :kelp => {
      <path
        class="foliage olive"
        d="M0 0C-18-14 0-28-16-42C-28-56-2-66-12-80C-16-94 0-98 2-112C18-96 4-88 16-74C26-60 2-52 14-36C22-22 4-18 0 0Z"
      />
      <path class="rib" d="M0-6C6-30-6-40 0-58S-1-82 2-98"/>
      <path class="bladders" d="M-8-50h0M8-68h0M7-31h0"/>
    }
    :tendril => {
      <path
        class="stalk"
        d="M0 0C-4-30-20-52-16-76C-12-102 24-104 26-80C27-64 6-60 3-74C1-84 14-86 14-78M-6-28C6-46 28-48 28-34C28-25 16-25 17-33"
      />
      <path class="foliage" d="M-10-42C-22-30-42-42-40-62C-24-64-10-58-10-42Z"/>
    }
  }
}
