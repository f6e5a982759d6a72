# The Matriarch's Double Meanings

This is a word game for the browser. The oldest elephant remembers each waterhole as a subject, and
walks between two when you type a word that belongs to both. Lead her herd to the river before the
pools dry.

    stet run --watch

Open the address that this prints. The herd stands at Trees, in land 1 of "After the rains". Pick
each of these waterholes in turn, type its word, and press Enter.

| Pick | Type | Day |
|-|-|-|
| Luggage | trunk | 1 |
| platoon, sergeant, grenade | kit | 3 |
| silo, harvest, tractor | field | 5 |
| Rivers | fork | 7 |

The panel then says "The river, in 7 days", with three stars. There are 532 words in 30 subjects,
and 500 numbered lands in each of three seasons.

## The rules

A rule marked ✓ is proved, as [What's proved](#whats-proved) explains. **Every other rule is only
tested.** A mark covers just the sentence before it.

### Crossing

- A walking herd's crossing is accepted exactly when it follows a trail, and its word is listed
  under both subjects and hasn't been used on this journey. ✓ It takes the trail's days, and a
  refusal changes nothing. ✓ The map shows each trail's days as a number on it.
- Only case and surrounding spaces are ignored. A plural is refused, with a nudge.
- A pool with "2 days left" still has water after a walk of 2 days. A good word to a dry pool is
  accepted, and strands the herd exactly when the pool was forecast to be dry. ✓ The page warns you
  first.
- A route is *open* if it reaches the river by accepted crossings, with water at each stop. Every
  land has one from the start, since each is checked as it's made and drawn again if it fails. ✓
  She says when no open route is left.
- "Start over" is offered after day 0. It gives back your words, and named places stay named. ✓

### Guessing

- A new game names just the start, its neighbors and the river. ✓ The other waterholes show three
  sample words. Reaching one, or guessing right at it, names that one alone, and a guess changes
  nothing else. ✓
- A named neighbor shows the first letter and the length of each word that leads there.
- A guess's words are its runs of letters, in any alphabet and either case. A word names a subject
  if it's the title, written as one word, or another name in subjects.stet, give or take a final S.
- A guess is right if it names the waterhole's subject, and at most three different subjects in all.
  So `parts of a house` and `cars, dogs or homes?` are both right for Houses. No guess is right for
  more than three subjects. ✓
- Naming four or more gets "One subject at a time, please.", whether or not the right one is among
  them. Any other wrong guess "stirs no memory".
- If a hint is showing or no route is open, her cheer for a right guess is followed by her usual
  remark, on a new line. ✓ That remark is the hint, or her warning.
- A place's labels, her remarks and her refusal of a word tell you nothing about a hidden subject,
  apart from these clues: its samples, what a hint gives, whether there's a way on (at all, or by
  the trail that you ask about), and whether a refused word or its singular is listed there. ✓ A
  riddle's meanings never name the subject, though the word may, as CARD does.

### Hints

- A hint has three steps, and the button says which is next. The first gives the next waterhole and
  the day of arrival, with no warning that this needs the right words. The second is a riddle: the
  word's two meanings, first letter and length. The third is the word.
- With a neighbor picked, she gives a hint about that trail, exactly when a route by it is open. ✓
  Otherwise she says that she knows no way by it, which costs nothing and isn't saved. The waterhole
  stays picked, and any showing hint stays below her reply.
- With nothing picked, or a waterhole that isn't a neighbor, she goes on with the showing hint, or
  else points along a quickest route if any is open. ✓ The hint's waterhole is then picked.
- A hint's route is open from where the herd is now, and none by the same trail is quicker. ✓ Of the
  words that arrive as soon, hers is first in the alphabet. ✓
- Asking about the same trail goes a step further about the same word, or stays at the last step,
  and asking about another replaces the hint and begins at the first. ✓ Otherwise a hint stays until
  the herd walks or you start over.
- The word of a riddle or of the third step, and no other, is *given* in that land for good. ✓
  It's still accepted.

### Stars and lands

- The first star is for reaching the river, and the second for doing so as soon as any route
  could. ✓ The third is for arriving with no hint since the herd set out, and no given word. ✓
- An arrival becomes the land's *best* exactly when it's the first, or has more stars, or as many in
  fewer days. ✓ "A new best!" is said only as the herd arrives, in the tab that made the crossing.
- "Next land" looks on through the season's other lands, going round from 500 to 1, for the first
  with no best, or else the first with under three stars, or else the next number. ✓ "Harder" goes
  to the same number in the next season.
- "Choose a land" shows each season's total, and its lands as tiles, 20 at a time, with their bests'
  stars. A land is "under way" if its journey hasn't reached the river, and has a crossing, a hint
  or a newly named place. Given words alone don't count.

### Saving

- Each land keeps its own journey, even if it's over. A game that's put aside comes back with the
  same crossings, named places, hint and help taken, as long as its land is made the same. ✓
- Every open tab follows one game, and shares the saves. Of two tabs' bests, the better is kept. ✓
- "Her memory" collects the word of each accepted crossing, and no refused word. ✓ Neither saving
  nor loading takes a word out of a tab's memory. ✓
- The page stores nothing except through the one function that saves a move. ✓ If the browser
  refuses, the panel has one warning for as long as anything is unsaved. That tab tries again with
  its next crossing, right guess, hint, start over or change of land.
- A journey that's damaged or no longer fits restarts only its own land, whose best and given words
  stay. A tab that's open when her memory is damaged saves its words again with its next move.
- An *old save*, from when the page kept a single journey, is moved to its land, where an older page
  won't find it. It's the best if it's at the river, and its hint's word counts as given. A hint
  that was saved with no trail points along the quickest route.

### What must always hold

- Asking for a hint never moves the herd, takes a day or names a place. ✓
- Whenever you ask for a hint, you see her reply, or its beginning if it can't all fit, in any window
  from 320 by 320 up. The word field has the focus, even if it's then out of view.
- A showing hint is the same after a reload, after a visit to another land, and in another tab.
- A land's best never gets worse, and its stars and days are those of one journey to the river. ✓
- Nothing that you do in one land changes another's journey, given words or best. ✓
- No journey that crosses on a given word earns the third star, or sets a best of three. ✓
- Once a move has been saved, her memory has every word crossed on in that tab since it was loaded,
  and every word that was saved before.
- Every word that her memory counts can be crossed on in some land.

## Limits

- Stet's pages are experimental, and this one has only been tried in Chromium.
- The table was written by hand, so it lacks some fair words. She also turns away a fair guess that
  uses none of her names for the subject, such as `where people live` for Houses.
- `kıt`, with a dotless ı, is refused, and the refusal spells it KIT.
- A double click on the hint button can take two steps, and so give a word.
- On a zoomed map, Tab can reach a pool that's out of view.
- Only the hint button scrolls to her reply. In a short window, what she says after a crossing or a
  guess can be above the view. A phone's on-screen keyboard hasn't been tried.
- A tab that still runs an older page can replace a showing hint or a land's journey. Until it's
  reloaded, it reads every hint as one along the quickest route.
- A browser that's killed can lose its last minute of saves.
- A given word whose save failed or is damaged is forgotten at the next reload, and can then earn
  the third star. A damaged memory starts again from nothing, unless an open tab saves it first.
- A stored best is taken on trust, since it has to outlast its journey.
- With all 1,500 lands played, opening the page or "Choose a land" took up to 0.9 s on a four-core
  machine, and a move up to 0.1 s. A slower processor takes longer.

## What's proved

The marked rules are proved of the game, the record and the memory that one tab holds. So are two
facts behind them: an open route really can be walked, and her search finds the quickest one, or
none only when there's none.

The proofs don't say that a call ever ends. They take on trust the small functions that look up a
word or a place's subject and that tidy what's typed. Those on her memory and on storing also trust
Stet's experimental model of a page.

## What's only tested

- **The page around the rules is only tested:** that it passes on the right waterhole, land and given
  words, shows what the rules call for, and saves every move and reads it back. Besides fixed
  journeys, random games are played on it beside plain models, with reloads, two tabs, full storage
  and small windows.
- Reading the table, looking a word up and the nudge for a plural are tried on every word. Judging a
  guess is tried on random phrases.
- All 1,500 lands are made and walked to the river, and a digest pins their subjects, drying and
  trails.
- A script checks that the header, the panel and both dialogs can be read in forced colors.

Nothing checks that the table's meanings are good English.

## Working on it

The page needs Stet and Node 22.15 or later. The tests also need Python 3 and Chromium, which is
found on PATH or by CHROME_PATH.

    stet test --fix    # formats the code, and runs the tests with fewer inputs
    stet prove         # proves the claims
    sh .ci/run         # runs the whole gate, in about six minutes
    stet release       # writes the site to site/dist

The gate is `stet prove --thorough`, `stet test --thorough --scripts` and `grade notes`. The code is
in site/src.

| Part | Files |
|-|-|
| Words | meanings.txt, subjects, lexicon |
| Rules | terrain, routes, land, journey, game, bookmark, record |
| Making lands | seasons, layout, generator |
| Saving | saves, shelf, backlog, memory |
| State and sentences | play, wording, secrecy |
| The map | map, scenery, trails, pool, herd, emblems |
| The rest of the page | app, panel, crossing, guessing, ending, atlas, tiles |
| Lists of words | journal, memory_sheet, definition |

A module's tests are beside it, in a .tests file of the same name. The tests that go across modules
are named for their subject: hints, hints_in_view, tabs, full_storage, old_saves, drawn_games and
drawn_record. What they share is in test_helpers.

To add a word, add a line to meanings.txt, in alphabetical order. Its meanings mustn't use the word
or any name of its subjects. Lands are made from the table, so a new word can change them and fail
the digests in generator.tests. Replace those only if that's meant, since saved journeys may then
restart.

The page uses Stet's look, icons, dialog and extra/zoomable. It leaves out combobox, whose
suggestions would give answers away, and toasts, since a reply should stay by its field. Nothing has
columns for extra/data_table. The seasons aren't widgets/tabs, since they also apply to the number
field, and the tiles are plain buttons that need no widgets/list_keys.
