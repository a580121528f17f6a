# The Seed Barrel

The Seed Barrel is a gardening game for friends who swap short written codes. You grow the
wanderflower on an island of your own, and try to collect all 36 of its forms. Only nine grow wild
there, so the rest have to come from your friends, or from the sailors who call at your jetty.

The game is a web page made of HTML and SVG. It has no server, and saves your island in your
browser. It's written in Stet, whose pages are experimental, and it has only been tried in Chromium.

## Starting the game

Run this in the project's folder, and then open http://127.0.0.1:8080. It needs Stet and node.

    stet run --watch

## Your first swap

A friend has sent you the code `SPEM-3925-594J-3PA9`. These steps work on any new island.

1. Choose "Settle here". Your garden has three wild plants, which are Nos. 1 to 3.
2. Choose "Barrel", type the code under "A friend’s code", and choose "Open". It holds a Freckled
   Coral Flame seed from Far Kettle Skerry, which becomes No. 4.
3. Choose "To the garden", and then "Sow" beside No. 4 in the seed tin.
4. Choose "Sleep", then "Water" under the new bud, and then "Sleep" again. The flower blooms, and
   its new forms are pressed in your herbarium.
5. Choose that flower to see its passport, and then choose "Post pollen". You get a code that begins
   `PPEM-3925-254J`. The rest of it depends on your island's name.
6. Choose "Copy code" or "Copy link", and send it to your friend. When they open it, they get a jar
   of that flower's pollen.

The hint above the garden suggests what to do next.

## The rules, and what's proved

Only the rules that follow "It's proved that" are proved for every case. Each part ends with what's
only tested. Three things go for every proof:

- The proofs are about what a move does to an island. It's only tested that each button makes the
  right move on what you chose, and so is all that the page says and draws.
- They hold while you play one island. Leaving it or restoring a copy replaces all of it, with its
  log and its memory of the codes that it has opened and sent.
- They trust Stet's runtime, and the two functions that write to storage, which are `update` in
  game.stet and `carry_over` in older_save.stet.

### The garden and the herbarium

A plant has two genes for each of six features. It shows one and hides the other, so cross it with
itself to bring a hidden form out. A crossed flower's pod is ripe the next morning. Wild seed never
runs out. An island *lacks* a gene if nothing there carries it now, whether wild, in a bed or a pod,
in the tin or in a jar. A hidden gene counts as carried, and a pressed form doesn't.

It's proved that:

- An island starts with just its three wild plants, and any other gene came from a code or a trade.
- Only sleeping passes a day, and a plant stays in its bed until it's dug up.
- A crossed flower keeps its pollen until it's harvested or dug up. Its seeds name that flower and
  that pollen as their parents, and have one gene of each pair from each.
- A form is pressed when it first blooms, with that day's date, and is never lost or counted twice.
  The herbarium is complete just when it has all 36.
- The spare seeds are the home-bred ones with no form that the herbarium needs. Scattering takes
  only the chosen seeds from the tin.

The odds that a cross shows are only tested, as are the wild plants of all 29,791 islands. Tests
also complete the herbarium with sailors alone, and by following the hints after any moves at all.

### Passports and the chart

A passport gives a plant's ancestors, and the islands that its line has visited. A code doesn't
carry parents, so a family tree stops at what came by sea. The chart shows all of those islands. It
opens on home, close enough to read, and you can drag it or zoom out.

A cross lists the seed parent's islands and then the pollen's. So a code can leave off the friend
who has just sent the seed parent, and the chart can join two islands that nothing sailed between.

It's proved that:

- Every plant, seed and jar has a passport, which is never changed or lost.
- A bred seed's islands are just its parents' and home.

The order of those islands is only tested.

### Codes

A code stands for a *parcel* of pollen or a seed, or else for a want list. It has 16 to 31
characters without its dashes, which is as many as its check digits can proofread. Codes catch
mistakes but not cheats, since anyone who reads the source can write one.

Capitals and gaps make no difference to a code, and nor does one full stop at the very end of it or
of its link. A gap is a space, a tab, a line break, a no-break space, a hyphen, or a dash from
U+2010 to U+2015.

Any number of islands can open a code, including the one that posted it. That adds no gene there,
but a posted seed comes back without its family tree, and can be posted again under a new code. A
wild seed, or a flower's pollen, always has the same code.

It's proved that:

- A posted parcel has its plant's genes, its generation, and the last six islands in its passport.
  Generations are counted up to 30.
- A code reads back as that parcel. Opening it gives one seed or jar with those genes, and a
  passport with its sender, generation and islands.
- A code is refused if one character that counts is changed, left out or added, or if it has a
  character beyond ASCII that isn't a gap.
- An island opens a parcel once. Opening it again changes nothing, even if its row has left the log,
  and no move brings back a seed that's gone or refills a jar.

It's only tested that the wrong character is pointed out, that two swapped characters are caught,
that gaps are ignored, and that old codes keep their meaning. The same goes for twin seeds, which
get different codes until 961 of them have been posted, even if their rows are removed.

### Links

A link is the page's address, a "#" and a code. When you follow one, its code stays in the address
until it's opened or typed over, so a reload doesn't lose it.

You can also paste a link at the barrel, with or without spaces around it. Its code is read as if
the link were followed, so its escapes count, though a "%" in a bare code is a mistake. A pasted
link has to begin with "http", in capitals or not, so even a single link without that is refused.
Several codes at once are refused, and so is any text with more than one "#".

All of these rules are only tested.

### The sailors

A sailor's first trade takes any seed that you've bred. For the next two, they wish for a color and
then for a petal.

It's proved that:

- A new sailor's cargo comes every third night, and at no other time.
- A sailor offers a gene that your island lacks whenever their cargo has one.
- They take any home-bred seed from your tin that shows their wish, if they have one, and nothing
  else. You get the seed on offer, with its islands, and it leaves the cargo.
- After a trade, they wish only for a form that you've pressed and still have.

What's in a cargo is only tested, and so is which seed is offered when several have a gene that you
lack.

### Want lists

"Ask a friend", at the barrel or the herbarium, gives the code of your want list. It begins with W
and has 19 characters. Opening a friend's list pins it at your barrel, and chooses that friend.

- Each friend has one list. The same list again only chooses them, and one from an earlier day is
  refused, as is your own island's. Any other replaces it with nothing marked sent, even if it's
  from the same day. So if a friend restores an earlier copy, take their pinned list down to open
  the next.
- A list carries its day up to 29,791. Later lists all say "day 29791 or later", and none of them
  counts as earlier than another.
- An island is known only by its name. Two players who draw the same name share a stamp and a place
  for a list, and can't pin each other's.
- Lists and their marks are saved. Which friend is chosen belongs to the tab, and a reload chooses
  none.
- For a chosen friend, the barrel puts first what has the most wanted forms, and then what shows the
  most. After that, wild seed comes before pollen, pollen before the tin, and lower numbers first.
  With no friend chosen, it lists pollen, then the tin, and then wild seed.
- If a friend loses a form and asks again, it may be marked sent with a code that they've already
  opened. Send them a seed that you've bred with it instead.

It's proved that:

- Your list has your island's name and day, and just the forms that it lacks and hasn't pressed. If
  there are none, there's no list.
- Its code reads back as that list, and no code that begins with W is read as a parcel.
- Pinning a list changes nothing but that friend's list, so it gives nobody a gene.
- A form is marked sent only if a parcel in the log carries it. Any other is ready if you could post
  it, not ready if it's elsewhere on your island, and otherwise not here.
- With a friend chosen, the barrel lists just what you could post that has a form they still want.
  Posting from there marks their list alone, and other posting marks none.

The barrel's order, the code's first letter and length, and the meaning of old lists are only
tested.

### Bundles

"Pack a bundle" takes the barrel's best answer for a friend again and again, and posts them all
after a yes. On an island that fills the browser's storage, packing and posting take a few seconds
each.

It's proved that:

- A bundle never costs your last plant or seed with a form that you haven't pressed.
- It carries every ready form that it doesn't name as held back, and holds one back only to spare
  such a last seed.
- Posting it logs and marks just its parcels, and takes just its seeds from the tin.
- It's posted just when that island would still pack the same bundle, even if another tab has played
  on.

Which parcels it picks, in what order, and that packing ends are only tested.

### Warnings

Posting, trading, scattering and digging up ask first if they'd cost something that's hard to get
back. Pollen in a pod or a jar is no safe source of a form, and the question says if only that would
be left. A form that the sailor's seed shows or hides isn't lost by a trade. Harvesting doesn't ask,
though a pod's seeds may not inherit a form that only its pollen had.

A yes to losing a form holds even if the pollen that was to be left has gone meanwhile. A yes to
losing a pod holds for a later pod in that bed only if it's from the same pollen.

It's proved that:

- No move takes the last plant or seed with an unpressed form, or digs up a pod, unless you've said
  yes to a question about that form or pod. Nor does digging up take the last of a form that only a
  pod has.
- The cost is judged on the save that the move is made on. If it's more than you agreed to, nothing
  changes.
- The forms to name are just the unpressed ones that lose their last plant or seed, or leave the
  island altogether. Each is rightly counted as gone, or as left in pollen.

It's only tested that the question's words give your move's cost, that you're asked again with the
whole cost if another tab has raised it, and that otherwise your yes holds.

### The log

The barrel's log has a row for each parcel that you've opened or posted, from which you can copy its
code again. "Remove" takes out one row, usually at once, and "Clear the log" takes them all after a
yes.

The island remembers a removed row out of sight, and a saved copy holds it too. So tidying makes no
room in storage. It takes a little, and a nearly full browser may not save it. Clearing a log of
11,000 rows takes under a second.

It's proved that:

- Posting always leaves a row, and no move but removal takes a row out or changes it.
- Removal takes just the chosen rows. Without a yes, they go only one at a time, and never the row
  of a seed that was posted from the tin, which exists only as its code.
- Removal takes those parcels' marks off every want list, and changes nothing else on the island.

It's only tested that a row records rightly whether its seed was from the tin, and that the log
warns beforehand of the marks that will go. So are sorting, paging and the keyboard's focus. Tests
also show that posting a parcel again brings its row back with today's day, and its marks if it's
for that friend. That's a new row, so it stays if you then say yes to an earlier question.

### Saving, copies and other tabs

"How to play" has "Save a copy", which downloads your island as a file. It also has "Leave this
island for good", and "Restore a copy", which is on the first screen too. Those two have their own
questions, which name no forms. Restoring merges nothing, so a code that you opened after saving the
copy can be opened once more, and a new seed can get a code that's been sent.

- If your latest move isn't saved, as when storage is full or blocked, every screen and popup says
  so and offers "Save a copy". That can't be dismissed, and goes once a move is saved.
- A whole game takes about 25 KB of the browser's 5 MB. That fills after about 2,000 harvests, or
  500 if each line has visited 100 islands. Only leaving the island or restoring a smaller one makes
  room.
- A save or a copy is checked each time that it's read. Its passports have to fit their parents, its
  pressed forms their plants, and its sent marks the log. That doesn't catch a careful forgery.
- Browsers have no lock on their storage, so if two tabs move in the same instant, one move may be
  lost.
- If another tab saves while this one has play that isn't saved, neither undoes the other. This one
  goes on warning, even once there's room. To keep its play, save a copy, reload, and restore that
  copy.
- Another tab's move closes "How to play", and drops a file that's being chosen there.
- After a crash, the page may open as it stood a minute earlier, and catches up in a moment.
  Whatever is done in that moment is dropped.
- A version of the page from before copies doesn't see the island once this one has opened it. One
  from before want lists can't open their codes, and drops the pinned lists if it makes a move. One
  from before tidying shows the removed rows, and puts them back if it makes a move.

It's proved that:

- A copy reads back as exactly the island that was saved, and restoring gives just that island.
- The page leaves an island, or restores a copy over one, only after a yes. Settling never replaces
  an island, and no move turns back its day.
- A yes of any kind is about one island, and does nothing to another that has been settled or
  restored meanwhile.

It's only tested that a question notes the island that it's asked on. Saving is only tested too:
through a reload, in other tabs, after the browser is killed, with storage that's full or blocked,
and from an older page's save.

## Working on the code

These commands prove the claims, run the tests and build the site. The tests need Chromium, and the
release goes in site/dist, which can be served from any folder.

    stet prove --thorough
    stet test --thorough --scripts
    stet release

The program is in site/src, and its styles are in site/styles.

- rules/ has the rules and their claims, with no vars or views. Begin at island.stet, whose moves
  are in the parts in rules/island.
- game.stet makes each move and saves it, and app.stet has the claims about what the page may do.
- screens/ has the views, and art/ has the drawings. To ask for a yes, see screens/questions.stet. A
  move that could cost a form or a pod goes through screens/warnings.stet instead.
- The tests for x.stet are beside it in x.tests. They share the islands and codes in
  rules/samples.tests, and the page steps in visits.tests.

The scripts in test/ try the built site in Chromium, with crashes, full storage and the largest
islands.

In the code, a herbarium *needs* a form that isn't pressed, a want list *wants* one, and a sailor
*offers* a seed and *wishes* for a form. An *answer* is something to post for a friend. A ledger
keeps an *entry* for each parcel, and the log has a *row* for each entry that hasn't been removed.

Claims, spec functions and slow models may look like the code that they check. Don't merge them with
it, since one slip would then change both.

Codes that have been sent depend on the order of the forms and of the words in islands' names, so
never reorder those. Don't edit the codes in rules/sent_codes.tests, the save in older_save.json or
the copy in older_copy.json. After changing a saved type, run `stet accept` and commit saved/.

The page uses Stet's look, icons, dialogs, toasts, tabs, file button, data table and zoomable. It
leaves out these parts:

- extra/tree_view draws an indented outline, where the passport needs a pedigree of pictures.
- The tooltips and combobox aren't needed, as nothing is only explained on hover or picked by
  typing.
- A friend is chosen in the browser's own select, which suits a phone and needs none of the markup
  that widgets/menus adds.
- A plant's genes, the herbarium and a want list have nothing to sort, so they aren't data tables.
- A bad copy's refusal isn't a toast, as those pile up and can't be cleared. Nor is the warning
  about unsaved play, as a toast can be dismissed, and covers buttons on a phone.
