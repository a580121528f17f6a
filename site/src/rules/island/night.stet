// What a night brings: growth, newly pressed forms and the next sailor.
part of island

pub fn Island.sleep(edit self) {
  claim @day == old @day + 1
  claim every gene: Gene {
    @herbarium.has(gene) == ((old @herbarium).has(gene) or @is_blooming(gene))
  }

  claim every pressing in @herbarium.pressings[old @herbarium.pressings.size..] {
    pressing.day == @day
  }

  // A new sailor calls every three days, and until then nothing is added to the cargo.
  claim @visit == if old @day % 3 == 0 { sailors.visit_on(@home(), @day) } else { old @visit }

  @day += 1
  if @nights_in_port() == sailors.days_in_port { @visit = sailors.visit_on(@home(), @day) }
  for bed in 0..bed_count {
    if @beds[bed] is some(plant) {
      @beds[bed] = Plant { id: plant.id, stage: plant.stage.next_morning() }
    }
  }

  @press_blooms()
}

// Whether a flower in one of the beds shows this form.
spec fn Island.is_blooming(self, gene: Gene) -> Bool {
  any bed in @beds {
    bed is some(plant) and plant.is_in_flower() and @register.passports[plant.id].genome.shows(gene)
  }
}

fn Island.press_blooms(edit self) {
  claim every gene: Gene {
    @herbarium.has(gene) == ((old @herbarium).has(gene) or @is_blooming(gene))
  }

  for bed in @beds {
    if bed is some(plant) and plant.is_in_flower() {
      @herbarium.press(plant.id, @register.passports[plant.id].genome, @day)
    }
  }
}
