# The Seed Barrel

Grow an island flower collection that can only be completed by swapping. The wanderflower has 36
forms, and nine grow wild on your island. The rest come from friends, as short written codes such as
`SPEM-3925-594J-3PA9` (try it), or from the sailors at the jetty.

It's a web page of HTML and SVG with no server, and your island is saved in your browser. It's
written in Stet, whose pages are experimental. It has only been tried in Chromium.

    stet run --watch                  # serves it at http://127.0.0.1:8080
    stet prove --thorough
    stet test --thorough --scripts    # most page tests need Chromium
    stet release                      # writes site/dist, which works from any folder

## How to play

- **Garden.** Sow a seed, sleep, water its bud, and sleep again. Cross two flowers, and their pod is
  ripe the next morning. A plant has two genes for each of six features. It shows one and hides the
  other, so cross it with itself to bring a hidden form out. Choose any plant to see its passport.
- **Barrel.** Leave pollen or a seed to get a code or a link, and open the codes that friends send.
- **Jetty.** A new sailor calls every three days, and trades seeds for ones that you've bred.
- **Herbarium.** A form is pressed when it first blooms. Press all 36.
- **Chart.** It shows the islands that your flowers have come by way of.

## The rules that it keeps

| Rule | Proved | Only tested |
|-|-|-|
| A code recreates exactly the same genes | A posted parcel has its plant's genes. Reading the code for any parcel gives that parcel. Opening it gives one seed or jar with those genes, and its islands in the passport. | That codes are spelled as they always were, and that the page passes them along unchanged. |
| One mistyped character is caught | A good code is refused if one character is changed, left out or added, unless that only alters a capital or a gap. | That the right character is pointed out, and that two which change places are caught. Characters beyond ASCII, since the proof is about single bytes. |
| Importing it twice gives nothing extra | Opening a parcel again changes nothing, and no move makes an island forget one that it has opened. | That this lasts through a reload, and holds across two tabs. |
| Sailors offer a gene that your island lacks whenever their cargo has one | Just that, for every island and cargo. A trade gives the seed that was on offer. | That the jetty shows that offer. Which of several such seeds is chosen. |
| The collection can only be completed by swapping | Every gene in any passport is also in one of the first three, which are the wild plants, or in something that came by sea. A form is pressed only from a plant that shows it, and is never lost or counted twice. | That the wild plants have nine genes, on all 29,791 islands. That forms are pressed just when they bloom. That sailors alone are enough, in six whole games. |
| Every bloom carries a passport of its ancestry | Every plant, seed and jar has a passport, which never changes. A home-bred seed's passport names two older parents. It has one gene of each pair from each of them, and all of their islands. | What the passport, the family tree and the chart draw. |

It's also proved that scattering the spare seeds keeps every gift and every seed with a form that the
herbarium needs. The odds that a cross shows, the hints and the rest of the page are only tested.

## Where the brief was silent

- An island *lacks* a gene if nothing there carries it now, whether wild, in a bed or a pod, in the
  tin or in a jar. A hidden gene counts as carried, and a pressed form doesn't.
- A sailor's first trade takes any home-bred seed. The next two ask for a color and then a petal.
- A code has 16 to 31 characters. It carries the last six islands that its line has visited, and its
  generation up to 30. It doesn't carry parents, so a family tree stops at what came by sea.
- Any number of islands can open a code, once each. That includes the one that sent it.
- An island is known only by its name, so two players who draw the same name share a stamp.
- Codes catch mistakes, but not cheats: anyone who reads the source can write one.
- Days pass only when you sleep, plants never die, and wild seed never runs out.

## The code

In site/src, rules/ has the genes, codes, sailors and the island, with no vars or views. game.stet
saves the island, art/ has the drawings and screens/ has the views. The styles are in site/styles.
Codes that have been sent depend on the order of the forms and of the words in islands' names, so
never reorder those. After changing a saved type, run `stet accept` and commit saved/.

It uses Stet's look, icons, dialogs, toasts, tabs, data table and zoomable. It leaves out
extra/tree_view, which draws an indented outline where the passport wants a pedigree of pictures, and
the tooltips and combobox, as nothing is only explained on hover or picked by typing. A plant's genes
and the herbarium are a list and a picture grid, with nothing to sort, so they aren't data tables.
