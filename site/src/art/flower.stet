// A flower, put together from the parts in parts.stet.
import ../rules/forms { Look, look_of }
import ../rules/genes { Feature, Genome }
import ./crowns

// The head of a flower, seen from the front.
pub view Bloom(genome: Genome) {
  <svg class="bloom" viewBox="-112 -112 224 224" aria-hidden="true">
    <Head look={look_of(genome)}/>
  </svg>
}

// A whole plant in flower, as it would be drawn for a book.
pub view Portrait(genome: Genome) {
  <svg class="portrait" viewBox="-120 -116 240 350" aria-hidden="true">
    <Stem look={look_of(genome)}/>
    <Head look={look_of(genome)}/>
  </svg>
}

// One feature of a flower, by itself.
pub view Detail(feature: Feature, look: Look) {
  <svg class="detail color-{look.color.name}" viewBox="-112 -112 224 224" aria-hidden="true">
    match feature {
      :petal | :marking => <g transform="translate(0 102) scale(1.95)"><OnePetal look={look}/></g>
      :color | :crown => <Head look={look}/>
      :eye => <use href="#eye-{look.eye.name}" transform="scale(2.5)"/>
      :leaf => <use
        href="#leaf-{look.leaf.name}"
        transform="translate(-30 98) rotate(18) scale(1.9)"
      />
    }
  </svg>
}

// The head is centered on the origin, and is about 100 units from there to its edge.
pub view Head(look: Look) {
  <g class="head color-{look.color.name}">
    for i, placement in crowns.placements(look.crown) key i {
      <g transform={placement.transform()}>
        <OnePetal look={look} is_underneath={placement.is_underneath}/>
      </g>
    }
    <use href="#eye-{look.eye.name}"/>
  </g>
}

// The stem runs down from the origin, and meets the ground 230 units below it.
pub view Stem(look: Look) {
  <path class="stem" d="M0 0C-10 70 10 150 0 230"/>
  <use href="#leaf-{look.leaf.name}" transform="translate(2 222) rotate(-52) scale(-1.15 1.15)"/>
  <use href="#leaf-{look.leaf.name}" transform="translate(3 200) rotate(56) scale(1.08)"/>
}

view OnePetal(look: Look, is_underneath: Bool = false) {
  <use
    href="#petal-{look.petal.name}-{look.marking.name}"
    class={if is_underneath { "underneath" } else { "on-top" }}
  />
}
