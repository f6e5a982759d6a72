# Reviews

## 2027-01-08, at 6fd995f

**I found no bug.** Four gaps are below, for the owner to decide. Unless it says otherwise, each is
in land 1 of "After the rains", with nothing saved.

### What I tried

All on the built page in Chromium, apart from the searches through all 1,500 lands.

- The ticket's seven cases. The save for case 7 came from a build of the page before it.
- About 1,000 random moves across two tabs, the three seasons and reloads, beside a model that I
  wrote separately. They had 279 requests for a hint and 37 arrivals. The crossings, hints, button
  labels, named places, stars and bests all matched.
- The quickest time of all 1,500 lands against that model, and the search by every trail along a
  wandering walk in each. None differed, and none was slow.
- Odd words, guesses and land numbers: markup, other alphabets, blanks, and 200,000 characters.
- Double clicks on the panel's buttons at three screen sizes, a frozen tab, and the Back button.
- Storage that's full, blocked or damaged, and tabs that still run two older versions of the page.
- A record with a riddle showing in all 1,500 lands. Opening, a hint and "Choose a land" each took
  under 0.3 s.

### For the owner to decide

1. **A tab left open from before an update can change what's saved.** README.md says only that it
   reads a hint differently until it's reloaded.
   - Keep a tab open on the page from before this ticket (9579f8b). In a new tab, pick Dogs and ask
     twice. The new tab shows the riddle for BARK, and the old one the riddle for BOX. In the old
     tab, guess "army" at "platoon, sergeant, grenade". Now the new tab shows BOX's riddle too, and
     both words are given for good. Crossing on BARK in the old tab also makes BOX given: start
     over, walk BOX, KIT, FIELD and FORK, and there are two stars, with "She gave you BOX."
   - Keep a tab open on the page from before the record (8033e9e). In a new tab, go to land 2 and
     cross on KIT. In the old tab, choose land 2. That land's journey is back at day 0 in both, with
     no warning.
2. **A given word is forgotten if it isn't saved.** README.md says that no journey on her word earns
   the third star, and its "two limits" don't include this.
   - With storage full, ask three times, and she gives BOX. The panel warns that it couldn't save.
     Make room, reload, and walk BOX, KIT, FIELD and FORK: three stars.
   - Or be given BOX, cross, start over and walk that route, for two stars. Cut short what's stored
     under `given/early/1`, and reload. With no move made, the best is now three stars.
3. **"I know no way" is free help** (README.md's open question). In land 5, pick Sports, which reads
   "3 days away, water when we arrive", and ask. She says that there's no way by it, and the
   quickest route then still earns "Without a hint". Asking about an open trail costs that star.
4. **A double click on the hint button can take two steps.** Cross on TRUNK, pick "platoon,
   sergeant, grenade" and double-click "Hint: which way?". The riddle replaces the first step before
   it can be read, and CARRIER is given for good, though the first step alone gives no word.
