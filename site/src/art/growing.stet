// A bed, and whatever is growing in it.
import ../rules/forms { Look }
import ../rules/plants { Stage }
import ./flower { Head, Stem }

pub view EmptyBed() {
  <svg class="plot" viewBox="-130 -116 260 372" aria-hidden="true"><Soil is_wet={false}/></svg>
}

pub view PlantedBed(look: Look, stage: Stage) {
  <svg class="plot color-{look.color.name}" viewBox="-130 -116 260 372" aria-hidden="true">
    <Soil is_wet={stage is :seedling | :watered_bud}/>
    match stage {
      :seedling => <Seedling/>
      :dry_bud | :watered_bud => <Bud look={look} is_thirsty={stage == :dry_bud}/>
      else => {
        <Stem look={look}/>
        if stage is :ripe(_) { <Pod/> }
        <Head look={look}/>
        if stage is :pollinated(_) { <Bee/> }
      }
    }
  </svg>
}

view Soil(is_wet: Bool) {
  <g class="soil" class.wet={is_wet}>
    <ellipse cy="234" rx="104" ry="22"/>
    <ellipse cy="228" rx="92" ry="18"/>
    <path d="M-58 230h12M-24 238h16M30 236h12M54 226h12M-30 220h8"/>
  </g>
}

view Seedling() {
  <g class="seedling">
    <path class="stem" d="M0 228Q-5 200 0 176"/>
    <path
      class="foliage"
      d="M0 180C-8 148-34 140-54 146C-50 174-26 186 0 180ZM0 176C6 140 34 128 56 134C54 164 28 180 0 176Z"
    />
  </g>
}

view Bud(look: Look, is_thirsty: Bool) {
  <g transform="translate(0 68) scale(0.7)">
    <Stem look={look}/>
    <g class="bud" class.thirsty={is_thirsty}>
      <path class="on-top" d="M0 4C-48-14-36-72 0-100C36-72 48-14 0 4Z"/>
      <path
        class="petal-edge"
        d="M0 4C-48-14-36-72 0-100C36-72 48-14 0 4ZM0-100C-14-70-10-40 12-14"
      />
      <path
        class="foliage"
        d="M0 8C-30 4-40-22-36-48C-22-36-14-30-10-20L0-40L10-20C14-30 22-36 36-48C40-22 30 4 0 8Z"
      />
    </g>
  </g>
}

view Pod() {
  <path class="stalk" d="M0 150Q-40 96-84 108"/>
  <g class="pod" transform="translate(-88 106) rotate(14)">
    <path d="M0 0C-28 14-26 56 0 78C26 56 28 14 0 0Z"/>
    for seed in 0..3 { <circle cy={22 + seed * 16} r="6.5"/> }
  </g>
}

view Bee() {
  <g class="bee">
    <path d="M-2-8c-16-24 10-30 6 0c10-28 30-12 0 0" fill="#fff" stroke="#4d6b78" stroke-width="2"/>
    <ellipse rx="19" ry="12" fill="#ffcf45" stroke="#33291f" stroke-width="2.5"/>
    <path d="M-1-11v22M9-9v18M-11-3v.1" stroke="#33291f" stroke-width="5" stroke-linecap="round"/>
  </g>
}
