// Phrases that several screens use.
import ./rules/forms { gene_name }
import ./rules/genes { Gene }
import ./rules/island { Postable }
import ./rules/parcel
import ./rules/register { Id, Passport }
import ./rules/wants { WantList }

// People count passports from 1.
pub fn number_of(id: Id) -> Text { "No. {id + 1}" }

pub fn origin_of(passport: Passport) -> Text {
  match passport.origin {
    :wild => "Wild"
    :bred(_, _) => "Bred here"
    :arrived(_, sender) => "From {sender.name()}"
  }
}

pub fn generation_of(passport: Passport) -> Text {
  match passport.generation {
    0 => "Wild stock"
    parcel.last_generation => "Generation {passport.generation} or later"
    else => "Generation {passport.generation}"
  }
}

pub fn day_of(asked: WantList) -> Text {
  if asked.day == wants.last_day { "day {asked.day} or later" } else { "day {asked.day}" }
}

pub table contents_of(kind: parcel.Kind) -> Str {
  :pollen => "a jar of pollen"
  :seed   => "a seed"
}

pub fn source_of(item: Postable) -> Literal {
  if item.is_in_tin() {
    "Seed from the tin"
  } else if item.kind == :pollen {
    "Pollen"
  } else {
    "Wild seed"
  }
}

pub fn pinches(count: Int) -> Text { count.with_noun("pinch", "pinches") }

pub fn list_genes(genes: [Gene]) -> Text { list(genes.map(gene => gene_name(gene))) }

pub fn list(names: [Text]) -> Text {
  last = names.last() else return ""
  if names.size == 1 { last } else { "{names[..names.size - 1].join(", ")} and {last}" }
}

expect list_genes([Gene { feature: :petal, rank: 5 }]) == "Flame petal"

expect list_genes([0, 1, 2].map(rank => Gene { feature: :leaf, rank }))
  == "Blade leaf, Paddle leaf and Fern leaf"
