// The form that each gene gives a flower, and what it's called. Each table is in order of rank.
import ./genes { Gene, Genome }

pub table Petal | label: Str {
  round         | "Round"
  lance         | "Lance"
  heart         | "Heart"
  spoon         | "Spoon"
  fringe        | "Fringe"
  flame         | "Flame"
}

pub table Color | label: Str {
  shell         | "Shell"
  saffron       | "Saffron"
  coral         | "Coral"
  lagoon        | "Lagoon"
  orchid        | "Orchid"
  midnight      | "Midnight"
}

pub table Marking | label: Str {
  plain           | "Plain"
  dipped          | "Dipped"
  veined          | "Veined"
  freckled        | "Freckled"
  banded          | "Banded"
  peacock         | "Peacock"
}

pub table Crown | label: Str {
  simple        | "Simple"
  compass       | "Compass"
  wheel         | "Wheel"
  double        | "Double"
  moth          | "Moth"
  pompon        | "Pompon"
}

pub table Eye | label: Str {
  button      | "Button"
  starfish    | "Starfish"
  pearls      | "Pearls"
  whiskers    | "Whiskers"
  nautilus    | "Nautilus"
  lantern     | "Lantern"
}

pub table Leaf | label: Str {
  blade        | "Blade"
  paddle       | "Paddle"
  fern         | "Fern"
  holly        | "Holly"
  kelp         | "Kelp"
  tendril      | "Tendril"
}

// All that can be seen of a plant.
pub data Look { petal: Petal, color: Color, marking: Marking, crown: Crown, eye: Eye, leaf: Leaf }

pub fn look_of(genome: Genome) -> Look {
  Look {
    petal: Petal.all[genome.pair(:petal).shown],
    color: Color.all[genome.pair(:color).shown],
    marking: Marking.all[genome.pair(:marking).shown],
    crown: Crown.all[genome.pair(:crown).shown],
    eye: Eye.all[genome.pair(:eye).shown],
    leaf: Leaf.all[genome.pair(:leaf).shown],
  }
}

pub fn form_name(gene: Gene) -> Str {
  match gene.feature {
    :petal => Petal.all[gene.rank].label
    :color => Color.all[gene.rank].label
    :marking => Marking.all[gene.rank].label
    :crown => Crown.all[gene.rank].label
    :eye => Eye.all[gene.rank].label
    :leaf => Leaf.all[gene.rank].label
  }
}

// Such as "Flame petal".
pub fn gene_name(gene: Gene) -> Text { "{form_name(gene)} {gene.feature.name}" }

// Such as "Freckled Coral Flame".
pub fn flower_name(genome: Genome) -> Text {
  look = look_of(genome)
  name = "{look.color.label} {look.petal.label}"
  if look.marking == :plain { name } else { "{look.marking.label} {name}" }
}
