# Reviews

## 2027-01-09, at 1afdadc

I read the rules and the screens, and drove the built site in Chromium, as a desktop and as a phone.
These all behaved: 1,350 random moves in two tabs against a model of the log (opening, posting,
removing, clearing, sorting and paging); double clicks, double taps and a held Enter; 5,954 mistyped
codes; damaged links; 56 sailors' offers; a tin of 108 seeds; a frozen tab; and killing the browser
after a removal. I found nothing that loses data on an island of ordinary size.

### Bugs

1. **Once the warning about full storage is dismissed, later play is lost with no warning.**
   - Input: restore the island that test/largest_log.mjs builds, with `count` at 6,000 (5.08 MB), and
     clear its log, as in bug 2. Dismiss "Your changes couldn't be saved on this device." Sleep three
     times, five seconds apart, and open a friend's code. Reload.
   - Right: the page shows that it isn't saving for as long as that's so. README.md says that when
     storage is full, "the page then says that it can't save".
   - Seen: it reaches day 4 and takes the parcel, with no warning on the screen. After the reload it's
     day 1 again.

2. **Tidying the log takes more storage, and can stop an island from being saved.**
   - Input: that same island, which saves normally until then (two sleeps outlast a reload). Choose
     "Clear the log", say yes, sleep twice and reload.
   - Right: an empty log on day 3. The ticket says that removed rows stay gone after a reload, and
     README.md says only that tidying makes no room.
   - Seen: "Nothing in the log.", and the warning that it couldn't save. After the reload all 12,003
     rows are back, and it's day 1. Each removed row adds 18 characters to the save, so it needs storage
     that's nearly full. A log of 57 rows did the same with 700 characters free.

3. **"Rows per page" disappears when it's used.** This is a small one.
   - Input: with 30 rows in the log, set "Rows per page" to 50.
   - Right: the choice stays, so that it can be set back to 25 or 10.
   - Seen: all 30 rows show, and the choice has gone, so nothing on that screen shortens the page again.

### For the owner to decide

- **A pod counts as a source, so a bundle can still cost a form.** Open `SKG7-72K4-2DHM-X2MX` and
  `SHE7-7274-2EHM-XJWC`, which both hide Flame petal, and the list `W222-2222-4222-2222-YG5`, which
  wants just that. Bring No. 4 into bloom, cross bed 1 with its pollen, and dig No. 4 up. The bundle
  posts No. 5, and nothing warns. One such harvest in eight has no Flame, and I saw one, after which the
  island's own want list asked for it. Should pollen in a pod count as a safe source?
- **Tidying makes a bundle spend a second seed on a form that's been sent.** Open those three codes and
  `SPEM-3925-594J-3PA9`. The bundle posts No. 4, and then has nothing to pack. After "Clear the log", it
  offers No. 5 for the same form. The log does warn that the marks will go. Should they outlast the row?
- **A saved copy still holds every removed parcel,** out of sight. Is that "gone" enough, for someone who
  tidies before sharing a copy?
- **After restoring an earlier copy, a new seed can get a code that's been sent.** On a new Far Kettle
  Skerry, save a copy, cross bed 1 with bed 2, harvest, and post No. 4. Restore, and do it again. Both
  are `S5E7-7273-254J-3G9G`, so a friend can open only one of them.

README.md's limit on a page from before tidying isn't quite what I saw. Left open in a tab, that page
showed the removed rows, but its move didn't put them back: it said that it couldn't save.

## 2027-01-09, a second look, at 25a7d3e

The review above kept mostly to the log and the codes, so I tried the garden, the jetty, the warnings and
copies, in the built site in Chromium. These all behaved: four whole games played by the hints, with 444
rows of odds worked out separately, 68 passports read back and 44 codes opened in a second browser; double
clicks and a held Enter on sowing, trading and posting; every row of a tin of 335 seeds, by scrolling and by
Tab; a tin of 6,000; screens from 320 pixels wide; dark mode in an Arabic locale; a subfolder and plain
HTTP; blocked storage; a save cut short; a 3 GB file chosen as a copy; and Back after another tab's restore.
A chart of over 4,000 islands took 12 seconds to open.

I found three small bugs. Each starts on a new Far Kettle Skerry.

### Bugs

1. **A yes to an "only source" warning can cost a form that no warning named.**
   - Input: open `SPG7-7273-2322-2EK8` and `SPP7-7273-2422-2NG7`, which both carry Flame petal. Choose
     "Post seed" on No. 5, and leave its question open. In a second tab, post No. 4. Back in the first,
     choose "Post it anyway".
   - Right: the question names Flame petal too, or is asked again. README.md says that the warning names
     "just the unpressed forms that the island would no longer carry". A bundle's yes lapses in this case.
   - Seen: the second tab asks nothing, and the first still names only Midnight color. Both seeds go, and
     the herbarium says that Captain Nkechi carries Flame. Opening one's own posted code is the way back.

2. **The jetty warns of losing a form that the trade itself brings.**
   - Input: open `P4G7-7273-2322-2RBT`, and cross beds 1, 2 and 3 with it. Sleep, harvest all three, and
     scatter Nos. 6 to 13. At the jetty, trade No. 5 for the Dipped Saffron Lance.
   - Right: no warning, by that same sentence of README.md, as the island still carries Lance petal afterward.
   - Seen: "It's the island's only source of Lance petal", which puts the player off a trade that costs no
     form. After "Trade it anyway", the herbarium says of Lance, "You have the gene".

3. **A link that opens when it's followed is refused when it's copied from the address and pasted.**
   - Input: follow a link that ends `#SPEM–3925–594J–3PA9`, with a mail program's en dashes. Paste the
     page's address, which now ends `#SPEM%E2%80%933925%E2%80%93594J%E2%80%933PA9`, at the barrel.
   - Right: the seed. It's the same link, and README.md says that a code opens whatever gaps it has.
   - Seen: "The marked character can't be right", over `SPEM-%E2%-80%9-3392-…`. Spaces as `%20` do the same.

### For the owner to decide

- **An older want list from the same day replaces the newer one, and wipes the marks.** Open
  `SKG7-72K4-2DHM-X2MX`, `SHE7-7274-2EHM-XJWC`, `SPEM-3925-594J-3PA9` and the list `W222-2222-4A22-2222-83X`.
  A bundle posts No. 4 for Flame petal. Open the friend's next list, `W222-2222-2A22-2222-6GQ`, which no
  longer wants it, and then the first one again. A bundle now offers No. 5 for Flame. A friend needn't sleep
  between two lists, so this is easy to meet. Should a list that would drop marks ask first?
- **A code can leave off the very friend whose form it carries.** Open `SPG7-7273-2322-2EK8`, a Flame from
  Little Gannet Isle, and `P2G7-7273-2333-3555-6667-7788-8HSA`. Grow No. 4, cross it with No. 5, and post a
  seed. Its passport has seven islands, and its code has all but Little Gannet Isle. README.md gives this
  limit, but the page doesn't. Should it say when islands are left off?
- **Another tab's move cancels "Restore a copy" without a word,** if it comes while the file is being chosen.
  How to play closes, and the chosen file does nothing. No data is lost. I handed the file over through the
  browser's debugger, and not a real file window.

Two of README.md's limits are as it says. A page from before tidying, opened afterward, shows the removed
rows and puts them back with its first move, which the review above hadn't tried. When two tabs opened codes
at the same instant, ten times, nine of the twenty moves were lost. At 5 ms apart, none was.
