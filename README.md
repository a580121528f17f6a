# The Seed Barrel

Grow an island flower collection that can only be completed by swapping. The wanderflower has 36
forms, and nine grow wild on your island. The rest come from friends, as short written codes such as
`SPEM-3925-594J-3PA9` (try it), or from the sailors at the jetty.

It's a web page of HTML and SVG with no server, and your island is saved in your browser. It's
written in Stet, whose pages are experimental. It has only been tried in Chromium.

    stet run --watch                  # serves it at http://127.0.0.1:8080
    stet prove --thorough
    stet test --thorough --scripts    # needs Chromium, and node for the scripts
    stet release                      # writes site/dist, which works from any folder

## How to play

- **Garden.** Sow a seed, sleep, water its bud, and sleep again. Cross two flowers, and their pod is
  ripe the next morning. A plant has two genes for each of six features. It shows one and hides the
  other, so cross it with itself to bring a hidden form out. Choose any plant to see its passport.
- **Barrel.** Leave pollen or a seed to get a code or a link, and open the codes that friends send.
  Its log has each code, to copy again, until you remove its row.
- **Tidying the log.** "Remove" takes a row out at once, but asks first about a seed that was posted
  from the tin, as that exists only as its code. "Clear the log" takes them all, after a yes. A row
  leaves the log in no other way, and tidying never changes what's growing or stored on the island.
- **Want lists.** "Ask a friend", at the barrel or the herbarium, gives a code for the forms that your
  island lacks and hasn't pressed. Opening a friend's pins it at the barrel, and shows each form as
  sent, ready, not ready or not here. With that friend chosen, the barrel lists only what carries a
  form that they still want, best first, and posting it there marks those forms sent.
- **Bundles.** "Pack a bundle" takes the top row again and again, and posts them all after a yes. It
  passes over a seed that would by then be your last plant or seed with a form that you haven't pressed.
- **Warnings.** Posting, trading, scattering and digging up ask first if they'd cost a pod, or the last
  plant or seed with an unpressed form. Pollen in a pod or a jar is no safe source, and the question
  says if only that would be left. A form that the sailor's seed shows or hides isn't lost by a trade.
  If another tab has raised the cost by the time of your yes, nothing is done, and you're asked again.
- **Jetty.** A new sailor calls every three days, and trades seeds for ones that you've bred.
- **Herbarium.** A form is pressed when it first blooms. Press all 36.
- **Chart.** It shows the islands that your flowers have come by way of. It opens on home, close
  enough to read. Drag it, or zoom out to see them all.
- **How to play** has "Save a copy", which downloads the island as a file, and "Restore a copy", which
  is also on the first screen. Restoring asks before it replaces an island. Nothing is merged, so a
  code that was opened after the copy was saved can be opened once more.
- **If your latest move isn't saved,** as when storage is full or blocked, every screen and popup says
  so, and offers "Save a copy". That can't be dismissed, and goes once a move is saved.

## The rules that it keeps

Four things go for every rule below:

- The proofs are about what a move does to an island. That each button makes the right move and no
  other, on what you chose, is only tested. So is all that the page says and draws.
- That a move is saved is only tested: through a reload, in other tabs, and after the browser is killed
  (test/killed_browser.mjs). So is the warning when it isn't, with storage that's full or blocked
  (test/unsaved_play.mjs).
- The rules hold while you play one island. Leaving it, or restoring a copy, replaces all of it, with
  its log and its memory of the codes that it has opened and sent.
- The proofs trust Stet's runtime, and the two functions that write to storage: `update` in game.stet,
  and `carry_over` in older_save.stet.

| Rule | Proved | Only tested |
|-|-|-|
| A code recreates exactly the same genes | A posted parcel has its plant's genes and generation, and the last six islands in its passport. Its code reads back as that parcel. Opening it gives one seed or jar with those genes, and a passport with its sender, generation and islands. | That old codes still mean what they did: 31 recorded codes cover every word of an island's name and every pair of genes. That seeds with the same genes get different codes, even after a row is removed. |
| One mistyped character is caught | A code is refused if one character is changed, left out or added. Capitals, gaps (spaces and dashes) and a last full stop don't count as mistakes. Any other character beyond ASCII is refused. | That the wrong character is pointed out, and that two swapped characters are caught. That a code opens whatever gaps it has. Finding the code in a pasted link, or among spaces. That a pasted link is read as a followed one is, and that several are refused. |
| Importing it twice gives nothing extra | A parcel opens the first time, and opening it again changes nothing, even if its row has been removed. No move brings back a seed that's gone, or refills a jar. | |
| Sailors offer a gene that your island lacks whenever their cargo has one | The rule, for every island and cargo. A sailor takes any home-bred seed from your tin that shows the form they wish for, if they have a wish, and nothing else. You get the seed on offer, with its islands, and it leaves the cargo. After a trade, they wish only for a form that you've pressed and still have. A new cargo comes every third night, and at no other time. | What's in a cargo. Which seed is offered, if several have a gene that you lack. |
| The collection can only be completed by swapping | An island starts with just its three wild plants. Any other gene came from a code or a trade. A form is pressed when it first blooms, with that day's date, and is never lost or counted twice. The herbarium is complete just when it has all 36. | That the wild plants have nine genes, and are what they always were, on all 29,791 islands. That sailors alone are enough, in six whole games. |
| Every bloom carries a passport of its ancestry | Every plant, seed and jar has a passport, which never changes. A crossed flower keeps its pollen until it's harvested or dug up, and its seeds name that flower and that pollen as parents. A seed has one gene of each pair from each parent. Its islands are just its parents' and home. | The order of a seed's islands. |
| A want list reads back exactly, and gives nobody a gene | It has its island's name and day, and just the forms that the island lacks and hasn't pressed. If there are none, there's no list. Its code reads back as that list, and mistyping is caught as above. No code that begins with W is read as a parcel. Pinning a list changes nothing but that friend's list. | That its code begins with W and has 19 characters. That old codes still mean what they did: six recorded codes cover every form. |
| A form is marked sent only if a parcel in the log carries it | The rule, on any island. Every other form on a list is rightly marked ready, not ready or not here. With a friend chosen, the barrel lists just what you could post that has a form they still want. Posting for a friend marks their list alone, and other posting marks none. | The order of what's listed. |
| The last plant or seed with an unpressed form goes only after a yes that names it | No move takes such a plant or seed, or digs up a pod, unless you've said yes to a question about that form or pod. Nor does digging up take the last of a form that only a pod has. The cost is judged on the save that the move is made on, and if it's more than you agreed to, nothing changes. | That the question's words say what it's about. That you're then asked again with the whole cost, and that a yes holds if the cost is no more. |
| A warning names only forms that would have no plant or seed | Between any two states of an island, the forms to name are just the unpressed ones that have lost their last plant or seed, or left altogether. Each is rightly said to be gone, or left in pollen. | That those two states are from before and after your move, with the sailor's seed counted. |
| A bundle never costs the last plant or seed with an unpressed form | After a bundle, a plant or a seed still carries each such form that one did before. A bundle carries every ready form that it doesn't name as held back, and holds one back only to spare such a last seed. Posting it logs and marks just its parcels, and takes just its seeds from the tin. If the island has been replaced, or the bundle would now differ, nothing is posted. | Which parcels it picks, in what order, and that packing ends. |
| A row leaves the log only when it's removed, and a seed from the tin only after a yes | Posting always leaves a row, and no move but removal takes a row out or changes it. Removal takes just the chosen rows, and none from an island that has replaced yours. Without a yes, rows go only one at a time, and never the row of a seed from the tin. | That a posted row records rightly whether its seed was wild or from the tin. That posting again brings a row back with today's day. Sorting, paging and the keyboard's focus. |
| Tidying never changes what's growing or stored | Removing rows changes nothing but the log and the marks on want lists. Every list stays pinned, and loses just the marks of the parcels that were removed. | |

It's also proved that:

- Only sleeping passes a day, and a plant stays in its bed until it's dug up.
- The spare seeds are the home-bred ones with no form that the herbarium needs. Scattering takes just
  the chosen seeds from the tin.
- The page leaves an island, or restores a copy over one, only after a yes. That yes does nothing to
  another island that's been settled or restored meanwhile.
- A copy reads back as exactly the island that was saved, and restoring gives just that island.
- Settling never replaces an island. No move turns back its day, or loses a passport or a pressed form.

The odds that a cross shows, the hints, and carrying over an older page's save are only tested. One test
follows the hints to a complete herbarium, after any moves at all.

A save or a copy is checked each time that it's read: its passports have to fit their parents, its
pressed forms their plants, and its sent marks the log. That doesn't catch one that's been carefully
forged.

## Limits

- An island can open its own code, once. That adds no gene, but a posted seed comes back without its
  family tree, and can be posted again under a new code.
- A code has 16 to 31 characters, which is as many as its check digits can proofread. It carries its
  generation up to 30, and the last six islands in its passport. A cross lists the seed parent's
  islands and then the pollen's, so a code can leave off the friend who has just sent the seed
  parent, and the chart can join two islands that nothing sailed between.
- A want list carries its day up to 29,791. Later lists all say "day 29791 or later", and none of them
  counts as earlier than another.
- A wild seed, or a flower's pollen, always has the same code, and an island opens a code once. So if a
  friend loses a form and asks again, a row or a bundle may mark it sent with a code that they've
  already opened. Send them a seed that you've bred with it instead.
- A code doesn't carry parents, so a family tree stops at what came by sea.
- Passports are all kept. A whole game takes about 25 KB of the browser's 5 MB, which fills after
  about 2,000 harvests, or 500 if each line has visited 100 islands. The page then says that it can't
  save, and only leaving the island or restoring a smaller one makes room.
- Tidying takes a little storage, so a nearly full browser may not save it.
- Of a friend's two lists from one day, the last opened wins, with nothing marked sent.
- After restoring an earlier copy, a new seed can get a code that's been sent.
- Another tab's move closes How to play, and drops a file that's being chosen there.
- "Rows per page" is hidden while all rows fit, until you come back to the barrel.
- Browsers have no lock on their storage, so if two tabs move in the same instant, one move may be lost.
- If another tab saves while this one has play that isn't saved, neither undoes the other. This one
  goes on warning, even once there's room. Save a copy, reload, and restore it to keep its play.
- After a crash, the page may open as it stood a minute earlier, and catches up in a moment. Whatever
  is done in that moment is dropped.
- A page from before copies doesn't see the island once this one has opened it. One from before want
  lists can't open their codes, and drops the pinned lists if it makes a move. One from before tidying
  shows the removed rows, and puts them back if it makes a move.
- On an island that fills the browser's storage, packing and posting a bundle take a few seconds
  each (test/largest_bundle.mjs). Clearing a log of 11,000 rows takes under a second
  (test/largest_log.mjs).

## Where the brief was silent

- An island *lacks* a gene if nothing there carries it now, whether wild, in a bed or a pod, in the
  tin or in a jar. A hidden gene counts as carried, and a pressed form doesn't.
- A sailor's first trade takes any home-bred seed. The next two ask for a color and then a petal.
- A gap in a code is a space, a tab, a line break, a no-break space, a hyphen, or a dash from U+2010 to
  U+2015. One full stop at the very end of a code or a link is ignored, as are capitals in "https".
- Any number of islands can open a code, once each.
- A link's code stays in the address until it's opened or typed over, so a reload doesn't lose it.
- Twins get different codes, until 961 of them have been posted. A flower's pollen keeps its code.
- An island is known only by its name, so two players who draw the same name share a stamp and a
  place for a list, and can't pin each other's. A friend who restores an earlier copy has their lists
  refused as earlier, until you take the pinned one down.
- Codes catch mistakes, but not cheats: anyone who reads the source can write one.
- A want list's 19 characters are counted as a parcel's are, without the dashes.
- Each friend has one list. One from an earlier day is refused, as is your own island's. The same list
  again only chooses that friend, and any other replaces it, with nothing marked sent.
- Lists and their marks are saved. Which friend is chosen belongs to the tab, and a reload chooses none.
- A friend's rows go by the most forms, then the most that are shown, then wild seed before pollen
  before the tin, and then the lowest number.
- With no friend chosen, the barrel lists pollen, then the tin, and then wild seed.
- A yes to losing a form holds even if the pollen that was to be left has gone meanwhile, since the form
  was named. A yes to losing a pod holds for a later one in that bed only if it's from the same pollen.
- Leaving an island and restoring a copy have their own questions, which name no forms. Harvesting
  doesn't ask, though a pod's seeds may not inherit a form that only its pollen had.
- A yes to a bundle still holds if another tab has only played on, and the bundle would be the same.
- A form is marked sent only if a parcel in the log carries it. So removing a posted row takes that
  parcel's marks off every want list, and the log says so beforehand. Posting it again for that friend
  puts them back.
- The island remembers a removed row, out of sight. So a parcel that's been opened still can't be opened
  again, and no twin is given a code that's been sent. Tidying makes no room in the browser's storage,
  and a saved copy still holds those parcels.
- A yes is about just the rows that were asked about. One that another tab removes and posts again
  meanwhile is a new row, and stays.
- A pasted link's code is read as if the link were followed, so its escapes count, but a "%" in a bare
  code is a mistake. Any text with more than one "#" is refused, as several codes are. So is a pasted
  link that doesn't begin with "http".
- Days pass only when you sleep, plants never die, and wild seed never runs out.

## The code

In site/src, rules/ has the genes, codes, sailors, want lists, bundles, losses and the island, with no
vars or views. game.stet saves the island, art/ has the drawings and screens/ has the views. The styles
are in site/styles.
Codes that have been sent depend on the order of the forms and of the words in islands' names, so never
reorder those, or edit the codes in rules/sent_codes.tests, the save in older_save.json or the copy in
older_copy.json. After changing a saved type, run `stet accept` and commit saved/.

It uses Stet's look, icons, dialogs, toasts, tabs, file button, data table and zoomable. It leaves out
extra/tree_view, which draws an indented outline where the passport wants a pedigree of pictures, and
the tooltips and combobox, as nothing is only explained on hover or picked by typing. A friend is chosen
in the browser's own select, which suits a phone and needs none of the markup that widgets/menus adds.
A plant's genes, the herbarium and a want list are lists and picture grids, with nothing to sort, so
they aren't data tables. A bad copy's refusal isn't a toast, as those pile up and can't be cleared.
Nor is the warning about unsaved play, as a toast can be dismissed, and covers buttons on a phone.
