// The forms that an island asks its friends for, and the digits that stand for them.
//
// The digits are a W, three for the island, three for the day, and then one for every four forms.
import json { Json }
import ./genes { Gene, gene_count }
import ./island { Island }
import ./isles { Isle }
import ./seal { Digit, base }

// A code spells this W, and no parcel begins with it.
pub const first_digit: Digit = 27

// That's the size of a parcel with two stops, so one check of a code's length does for both.
pub const digit_count = 16

// A list that's made on a later day has this one.
pub const last_day = base * base * base

const header_size = 7

pub type ListDay = Int where 1 <= it <= last_day

// There's a tick for each form, at its gene's place.
pub data WantList is Json { isle: Isle, day: ListDay, ticks: [Bool; gene_count] }

pub fn WantList.has(self, gene: Gene) -> Bool { @ticks[gene.place()] }

pub fn WantList.forms(self) -> List<Gene> {
  claim every gene: Gene { result.has(gene) == @has(gene) }

  genes.all_genes().filter(gene => @has(gene))
}

// Returns none if there's nothing to ask for.
pub fn list_of(here: Island) -> WantList? {
  claim match result {
    some(list) => every gene: Gene { list.has(gene) == is_wanted(here, gene) }
    none => every gene: Gene { not is_wanted(here, gene) }
  }

  claim if result is some(list) {
    list.isle == here.home()
      and list.day == min(here.day, 29_791)
      and any gene: Gene { list.has(gene) }
  }

  held = here.genomes_including_pollen()
  wanted = genes.all_genes().filter(gene => not here.herbarium.has(gene) and not gene.is_in(held))
  if wanted.is_empty() { return none }

  var ticks = [false; gene_count]
  for gene in wanted { ticks[gene.place()] = true }
  WantList { isle: here.home(), day: min(here.day, last_day), ticks }
}

spec fn is_wanted(here: Island, gene: Gene) -> Bool {
  not here.has_gene(gene) and not here.herbarium.has(gene)
}

pub spec fn stands_for(digits: [Digit], list: WantList) -> Bool {
  digits.size == digit_count
    and digits[0] == first_digit
    and list.isle == Isle { first: digits[1], middle: digits[2], last: digits[3] }
    and list.day == (digits[4] * base + digits[5]) * base + digits[6] + 1
    and every i in 0..digit_count - header_size {
      digits[header_size + i] == digit_of(list.ticks, 4 * i)
    }
}

pub fn WantList.digits(self) -> List<Digit> {
  claim stands_for(result, self)

  nights = @day - 1
  var digits: List<Digit> = [first_digit, @isle.first, @isle.middle, @isle.last]
  digits.extend([nights / (base * base), nights / base % base, nights % base])
  for i in 0..digit_count - header_size { digits.push(digit_of(@ticks, 4 * i)) }
  digits
}

pub fn WantList.from_digits(digits: [Digit]) -> WantList? {
  claim every list: WantList {
    if stands_for(digits, list) { result == list }
  }

  claim if result is not none { digits.first() == first_digit }

  if digits.size != digit_count or digits[0] != first_digit { return none }
  if digits[header_size..].any(digit => digit >= 16) { return none }

  var ticks = [false; gene_count]
  for place in 0..gene_count {
    ticks[place] = (digits[header_size + place / 4] >> (place % 4)) & 1 == 1
  }

  WantList {
    isle: Isle { first: digits[1], middle: digits[2], last: digits[3] },
    day: (digits[4] * base + digits[5]) * base + digits[6] + 1,
    ticks,
  }
}

// Each of four ticks is a bit, with the first the lowest.
fn digit_of(ticks: [Bool; gene_count], from: Size) -> Digit {
  bit(ticks[from]) + 2 * bit(ticks[from + 1]) + 4 * bit(ticks[from + 2]) + 8 * bit(ticks[from + 3])
}

fn bit(is_ticked: Bool) -> Int {
  if is_ticked { 1 } else { 0 }
}
