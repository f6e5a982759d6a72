# Reviews

## 2027-01-08, at 6fd995f

**I found no bug.** Four gaps are below, for the owner to decide. Unless it says otherwise, each is
in land 1 of "After the rains", with nothing saved.

### What I tried

All on the built page in Chromium, apart from the searches through all 1,500 lands.

- The ticket's seven cases. The save for case 7 came from a build of the page before it.
- About 1,000 random moves across two tabs, the three seasons and reloads, beside a model that I
  wrote separately. They had 279 requests for a hint and 37 arrivals. The crossings, hints, button
  labels, named places, stars and bests all matched.
- The quickest time of all 1,500 lands against that model, and the search by every trail along a
  wandering walk in each. None differed, and none was slow.
- Odd words, guesses and land numbers: markup, other alphabets, blanks, and 200,000 characters.
- Double clicks on the panel's buttons at three screen sizes, a frozen tab, and the Back button.
- Storage that's full, blocked or damaged, and tabs that still run two older versions of the page.
- A record with a riddle showing in all 1,500 lands. Opening, a hint and "Choose a land" each took
  under 0.3 s.

### For the owner to decide

1. **A tab left open from before an update can change what's saved.** README.md says only that it
   reads a hint differently until it's reloaded.
   - Keep a tab open on the page from before this ticket (9579f8b). In a new tab, pick Dogs and ask
     twice. The new tab shows the riddle for BARK, and the old one the riddle for BOX. In the old
     tab, guess "army" at "platoon, sergeant, grenade". Now the new tab shows BOX's riddle too, and
     both words are given for good. Crossing on BARK in the old tab also makes BOX given: start
     over, walk BOX, KIT, FIELD and FORK, and there are two stars, with "She gave you BOX."
   - Keep a tab open on the page from before the record (8033e9e). In a new tab, go to land 2 and
     cross on KIT. In the old tab, choose land 2. That land's journey is back at day 0 in both, with
     no warning.
2. **A given word is forgotten if it isn't saved.** README.md says that no journey on her word earns
   the third star, and its "two limits" don't include this.
   - With storage full, ask three times, and she gives BOX. The panel warns that it couldn't save.
     Make room, reload, and walk BOX, KIT, FIELD and FORK: three stars.
   - Or be given BOX, cross, start over and walk that route, for two stars. Cut short what's stored
     under `given/early/1`, and reload. With no move made, the best is now three stars.
3. **"I know no way" is free help** (README.md's open question). In land 5, pick Sports, which reads
   "3 days away, water when we arrive", and ask. She says that there's no way by it, and the
   quickest route then still earns "Without a hint". Asking about an open trail costs that star.
4. **A double click on the hint button can take two steps.** Cross on TRUNK, pick "platoon,
   sergeant, grenade" and double-click "Hint: which way?". The riddle replaces the first step before
   it can be read, and CARRIER is given for good, though the first step alone gives no word.

## 2027-01-08, at 77834e4

**I found two bugs,** and five more gaps for the owner. Each is in land 1 of "After the rains", with
nothing saved.

### What I tried

I looked where the review above didn't, on the built page in Chromium.

- "Her memory" with full, damaged and erased storage, two tabs, a frozen tab and a browser restart.
- Phones both ways up, short windows, dark mode, high contrast, and the accessibility tree.
- The map by mouse, touch and keyboard, where the focus goes after a move, and a held Enter key.
- Double clicks on a tile that lies over the hint button. None took a hint.
- "Next land" and the total with a best in all 500 lands, and "under way" after starting over.
- The table, by a script. No sample word is a crossing or a right guess, no two subjects share a
  name, no meaning contains its word, and no two words have the same riddle.

### Bugs

1. **After one failed save, "Her memory" loses words, even once there's room again.**
   - Input: open two tabs, and fill the site's storage. In the first, cross to Luggage on TRUNK,
     which can't be saved. Make room. In the second, cross to Dogs on BARK, and the first follows.
     In the first, walk DOCK to Ships, YARD to Farms and FORK to the river. Reload it.
   - Right: her memory has at least BARK, DOCK, YARD and FORK, all crossed on while there was room.
     README.md says that the browser collects every word that you've crossed on, and that after a
     failed save "the next move tries again".
   - Seen: "You've found 1 of her 533 words", which is BARK, though the journey and its best were
     saved. Before the reload, the first tab listed DOCK, FORK, TRUNK and YARD, without BARK. The
     panel's warning had gone, but a second notice that changes couldn't be saved stayed up.
   - One tab can lose a word too. Cross on TRUNK with storage full, make room, ask for a hint, and
     reload. The journal has TRUNK, and her memory has 0 words. A crossing in place of the hint does
     save it.
2. **In a dark high-contrast theme, the panel doesn't show the two subjects.**
   - Input: turn on forced colors with a dark scheme (I used Chromium's emulation), and pick Dogs.
   - Right: "Trees" and "Dogs" stand above "A word that belongs to both", as they do in a light
     high-contrast theme. They're the question that the player has to answer.
   - Seen: that space is plain black, with neither name nor picture. A hidden neighbor's sample
     words vanish too. They can only be read from the map.

### For the owner to decide

1. **In a short window, a hint is given out of sight.** At 844 by 340, a phone on its side, pick
   Dogs, scroll down to the hint button and press it three times. All three replies are above the
   visible part of the panel, so the star is spent and BARK is given with no hint seen until you
   scroll up. At 1093 by 500, the riddle and the answer for the trail from Luggage to "platoon,
   sergeant, grenade" are out of sight too.
2. **A refusal can name a word that's right.** Cross on TRUNK, pick "platoon, sergeant, grenade" and
   type `kıt`, with the dotless ı that a Turkish keyboard has on its I key. She says "KIT isn't one
   of her double meanings for either place.", though KIT is accepted there.
3. **A right guess removes the warning that there's no way on.** Cross on TRUNK, and back to Trees
   on BOX. She says that she knows no way to the river. Guess `farm` at "silo, harvest, tractor",
   and she says only "Farms, of course! It all comes back to me." The hint button is gone, and
   nothing says why.
4. **A damaged "Her memory" starts again from nothing, with no notice.** Cut short what's stored
   under `memory`, and reload: 0 words. README.md's rules on damage don't mention it.
5. **The map doesn't follow the keyboard's focus.** At 390 pixels wide, where it opens zoomed in,
   the river can have the focus and stay off the screen.
