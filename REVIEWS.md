# Reviews

## 2027-01-09, at 1afdadc

I read the rules and the screens, and drove the built site in Chromium, as a desktop and as a phone.
These all behaved: 1,350 random moves in two tabs against a model of the log (opening, posting,
removing, clearing, sorting and paging); double clicks, double taps and a held Enter; 5,954 mistyped
codes; damaged links; 56 sailors' offers; a tin of 108 seeds; a frozen tab; and killing the browser
after a removal. I found nothing that loses data on an island of ordinary size.

### Bugs

1. **Once the warning about full storage is dismissed, later play is lost with no warning.**
   - Input: restore the island that test/largest_log.mjs builds, with `count` at 6,000 (5.08 MB), and
     clear its log, as in bug 2. Dismiss "Your changes couldn't be saved on this device." Sleep three
     times, five seconds apart, and open a friend's code. Reload.
   - Right: the page shows that it isn't saving for as long as that's so. README.md says that when
     storage is full, "the page then says that it can't save".
   - Seen: it reaches day 4 and takes the parcel, with no warning on the screen. After the reload it's
     day 1 again.

2. **Tidying the log takes more storage, and can stop an island from being saved.**
   - Input: that same island, which saves normally until then (two sleeps outlast a reload). Choose
     "Clear the log", say yes, sleep twice and reload.
   - Right: an empty log on day 3. The ticket says that removed rows stay gone after a reload, and
     README.md says only that tidying makes no room.
   - Seen: "Nothing in the log.", and the warning that it couldn't save. After the reload all 12,003
     rows are back, and it's day 1. Each removed row adds 18 characters to the save, so it needs storage
     that's nearly full. A log of 57 rows did the same with 700 characters free.

3. **"Rows per page" disappears when it's used.** This is a small one.
   - Input: with 30 rows in the log, set "Rows per page" to 50.
   - Right: the choice stays, so that it can be set back to 25 or 10.
   - Seen: all 30 rows show, and the choice has gone, so nothing on that screen shortens the page again.

### For the owner to decide

- **A pod counts as a source, so a bundle can still cost a form.** Open `SKG7-72K4-2DHM-X2MX` and
  `SHE7-7274-2EHM-XJWC`, which both hide Flame petal, and the list `W222-2222-4222-2222-YG5`, which
  wants just that. Bring No. 4 into bloom, cross bed 1 with its pollen, and dig No. 4 up. The bundle
  posts No. 5, and nothing warns. One such harvest in eight has no Flame, and I saw one, after which the
  island's own want list asked for it. Should pollen in a pod count as a safe source?
- **Tidying makes a bundle spend a second seed on a form that's been sent.** Open those three codes and
  `SPEM-3925-594J-3PA9`. The bundle posts No. 4, and then has nothing to pack. After "Clear the log", it
  offers No. 5 for the same form. The log does warn that the marks will go. Should they outlast the row?
- **A saved copy still holds every removed parcel,** out of sight. Is that "gone" enough, for someone who
  tidies before sharing a copy?
- **After restoring an earlier copy, a new seed can get a code that's been sent.** On a new Far Kettle
  Skerry, save a copy, cross bed 1 with bed 2, harvest, and post No. 4. Restore, and do it again. Both
  are `S5E7-7273-254J-3G9G`, so a friend can open only one of them.

README.md's limit on a page from before tidying isn't quite what I saw. Left open in a tab, that page
showed the removed rows, but its move didn't put them back: it said that it couldn't save.
