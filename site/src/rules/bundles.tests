import ./code
import ./forms { form_name }
import ./moves { Move }
import ./register { Id }
import ./samples { asked_by_gannet, flame, gannet, hidden_flames, list_from, parcel_in }
import ./wants

fn summary(here: Island) -> Text {
  bundle = bundle_for(here, gannet().home())
  rows = bundle.contents.map(it => "{it.answer.item.kind.name} {it.answer.item.id + 1}")
  "{rows.join(", ")} / {bundle.held_back.map(gene => "{form_name(gene)}").join(", ")}"
}

expect summary(asked_by_gannet([flame]))
  == "seed 3, seed 1, seed 2 / Flame, Peacock, Simple, Starfish, Whiskers, Blade"

test "once the only Flame blooms, its pollen goes first, and the friend gets all that was ready" {
  var here = asked_by_gannet([flame]), friend = gannet()
  here.sow(3, 3)
  for _ in 0..2 { moves.make(edit here, :tend_all(0)) }
  expect summary(here) == "pollen 4, seed 3, seed 1 / "
  expect post(edit here, bundle_for(here, friend.home())) and summary(here) == " / "
  codes = here.posted.entries.map(entry => code.write(entry.parcel))
  expect codes == ["PPEM-3925-254J-3C2E", "S7G7-72K2-244J-3XQZ", "S2G7-7272-224J-3B2X"]

  for written in codes { _ = friend.open(parcel_in(written)) }
  not_here = answers.standings(here, here.board.pins[0]).filter(it => it.standing == :not_here)
  expect not_here.size == 13 and list_from(friend).forms() == not_here.map(it => it.gene)
}

test "of two seeds that hide the Flame, a bundle takes one, and not once the other has gone" {
  var here = asked_by_gannet(hidden_flames)
  bundle = bundle_for(here, gannet().home())
  expect summary(here) == "seed 4, seed 1, seed 2 / "
  _ = here.post_seed(4)
  before = copy here
  expect not post(edit here, bundle) and here == before
  expect summary(here) == "seed 3, seed 1, seed 2 / Flame"
}

// A slow model of the barrel's answers and of packing them. A choice's rank is 0 for wild seed, 1
// for pollen and 2 for the tin.
data Choice { rank: Int, id: Id }

fn slow_answers(here: Island, wanted: [Gene]) -> List<Choice> {
  var choices = List<Choice>()
  for id in 0..here.register.size() {
    if not wanted.any(gene => here.genome(id).carries(gene)) { continue }
    for rank, is_here in [id < 3, here.is_in_flower(id), here.tin.has(id)] {
      if is_here { choices.push(Choice { rank, id }) }
    }
  }

  // Each sort is stable, so the last one counts most.
  choices.sort_by(it => it.rank)
  choices.sort_by(it => -wanted.count(gene => here.genome(it.id).shows(gene)))
  choices.sort_by(it => -wanted.count(gene => here.genome(it.id).carries(gene)))
  choices
}

fn loses_nothing_without(here: Island, seeds: [Id]) -> Bool {
  var after = copy here
  after.scatter(seeds)
  (had, has) = (moves.genes_in_plants_and_seeds(here), moves.genes_in_plants_and_seeds(after))
  genes.all_genes().all(gene => has.has(gene) or not had.has(gene) or here.herbarium.has(gene))
}

fn choice_of(answer: Answer) -> Choice {
  id = answer.item.id
  Choice { id, rank: if answer.item.kind == :pollen { 1 } else if id < 3 { 0 } else { 2 } }
}

test "the answers and the bundle agree with a slow reading of the rules" (
  home: Isle,
  gifts: [Parcel; 8],
  later: List<Move>,
  ticks: [Bool; 36],
) {
  set_time_limit(120s)
  var here = Island(home)

  // The first gifts have twins, so that some seeds can be spared and then their twins can't.
  for gift in gifts { _ = here.open(gift) }
  for gift in gifts[..3] {
    _ = here.open(Parcel { ..gift, serial: (gift.serial + 1) % 961 })
  }

  // Others have their pollen in a jar, which doesn't make them spare.
  for gift in gifts[2..5] { _ = here.open(Parcel { ..gift, kind: :pollen }) }

  for move in later { moves.make(edit here, move) }
  list = wants.WantList { isle: Isle { ..home, last: (home.last + 1) % 31 }, day: 1, ticks }
  _ = here.pin(list)
  var wanted = list.forms(), taken = List<Choice>(), gone = List<Id>()
  expect answers.best_first(here, here.board.pins[0]).map(choice_of) == slow_answers(here, wanted)

  while slow_answers(here, wanted)
        .first_where(it => it.rank < 2 or loses_nothing_without(here, gone + [it.id]))
      is some(top) {
    taken.push(top)
    if top.rank == 2 { gone.push(top.id) }
    wanted.retain(gene => not here.genome(top.id).carries(gene))
  }

  bundle = bundle_for(here, list.isle)
  expect bundle.contents.map(it => choice_of(it.answer)) == taken
  expect bundle.held_back == wanted.filter(gene => not slow_answers(here, [gene]).is_empty())

  tin = here.tin.filter(seed => not gone.has(seed))
  expect post(edit here, bundle) and here.tin == tin
  expect here.board.pins[0].sent == bundle.contents.map(it => it.parcel)
  expect list.forms().filter(gene => here.board.pins[0].still_wants(gene)) == wanted
}
