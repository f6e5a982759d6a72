# The Matriarch's Double Meanings

A word game. The oldest elephant remembers each waterhole as a subject, and walks between two when
you type a word that belongs to both: TRUNK for trees and luggage, BARK for trees and dogs. Lead the
herd to the river before the pools dry.

It's a page of HTML and SVG, written in Stet. Stet's pages are experimental, and this one has only
been tried in Chromium.

    stet run --watch     # serves the page, and prints its address
    stet test --scripts  # runs the tests
    stet prove           # proves the claims
    stet release         # writes the site to site/dist

## How to play

- **Pick a waterhole and type a word.** The number on a trail is how many days it takes. A pool with
  "2 days left" still has water after a walk of 2 days. Only walking takes time, so a wrong word
  costs nothing.
- **Guess a distant waterhole's subject** from its three sample words. When the herd is next to it,
  you'll then see the first letter and the length of each word that leads there. If a hint is
  showing, or she knows no way to the river, she says that again on the line after her cheer.
- **Ask for a hint** to get the way, then a riddle, and then the word. It's about the trail that
  you've picked, and stays until the herd walks, you start over, or she gives you another.
- **Earn three stars:** for reaching the river, for the quickest route, and for needing no help.
  The third needs no hint since the herd set out, and no crossing on a word that she gave you.
  Starting over gives back your words, and named places stay named.

There are 532 words in 30 subjects, and 500 numbered lands in each of three seasons.

## Hints

- **With a waterhole next to the herd picked,** the hint is about that trail. The first step gives
  the soonest day on which the herd can reach the river that way, even if another trail is quicker.
  The riddle and the answer are for one word that gets it there by that day, the first in the
  alphabet if several do.
- **If the picked trail can't reach the river in time,** she says "I know no way to the river in
  time by “Houses”." That isn't a hint: it costs no star, gives no word and isn't saved. The
  waterhole stays picked, and a hint that was showing stays too, below her reply.
- **With nothing picked, or a distant waterhole,** asking goes on with the showing hint. If none is
  showing, she points along the quickest route. Either way, the hint's waterhole is then picked.
- **One hint shows at a time,** and picking a waterhole doesn't change it. Asking about a different
  trail replaces it and begins at the first step, even if you'd asked about that trail before. The
  button says which step comes next.
- **Every hint costs the same,** and its word counts as given, even once it has been replaced.
- **A save from before a hint had its own trail** opens with its hint along the quickest route. A
  tab that still runs that older page reads every hint in that way, until it's reloaded.

These must always hold:

- Whenever you ask for a hint, you see her reply, in any window from 320 by 320 up. If it can't all
  fit, you see its beginning. The word field has the focus, even if it's then out of view.
- Asking for a hint never moves the herd, takes a day or names a place.
- A showing hint is the same after a reload, after a visit to another land, and in another tab.

## The record

- **Each land keeps its journey.** However you leave, you come back to the same crossings, named
  places, hint and help taken, even if the herd is stranded or at the river. Words are spent only in
  their own land.
- **Each land keeps a best:** the stars and days of one journey that reached the river. Another
  replaces it with more stars, or as many in fewer days. "A new best!" is said as the herd arrives,
  in the tab that made the crossing, and not again after a reload or on a later visit.
- **A word that she gives,** by a riddle or outright, stays given in that land for good. It's still
  accepted, but earns no third star. A hint that only shows the way gives no word.
- **"Choose a land"** has each season's total, and its lands as tiles, 20 at a time. A tile shows
  its best's stars. It's "under way" if its journey hasn't reached the river, and has a crossing, a
  hint or a place named beyond those that the land began with. Given words aren't part of a journey,
  so they alone don't mark it.
- **"Next land"** looks on through the season's other lands, going round from 500 to 1. It takes the
  first with no best, or else the first with fewer than three stars, or else the next number.
  "Harder" goes to the same number in the next season.
- **Every open tab** follows one game, and shares the record.
- **A journey that's damaged or no longer fits** restarts only its own land, whose best and given
  words stay.
- **A save from before there was a record** becomes its land's journey, and its best if it's at the
  river. A word that its showing hint gives counts as given. It's moved into the record, where an
  older page won't find it.
- **If the browser won't save,** the panel has one warning for as long as anything is unsaved. That
  tab tries again with its next crossing, right guess, hint, start over or change of land.

These must always hold:

- A land's best never gets worse, and is always what one journey to its river really earned.
- Nothing that you do in one land changes another's journey, given words or best.
- No journey that crosses on a word that she gave in that land earns the third star.

Two limits: a browser that's killed can lose its last minute of saves, and a stored best is taken on
trust, since it has to outlast its journey.

With all 1,500 lands played, Chromium on a four-core machine opened the page in under 0.5 s, opened
"Choose a land" in about 0.2 s, and made a move in under 0.1 s. With the processor slowed four
times, the first two took 0.7 to 1.3 s. In the great drought, with a hint showing in every land, a
first visit at full speed took about 0.9 s, "Choose a land" about 0.5 s, and a hint about 0.1 s.

## Her memory

The browser collects every word that you've crossed on under "Her memory". It's saved with the
record, so a word that couldn't be saved is tried again with that tab's next move, and is added to
what other tabs have saved.

These must always hold:

- Once a move has been saved, her memory has every word crossed on in that tab since it was loaded,
  and every word that was saved before.
- Every word that her memory counts can be crossed on in some land.

One limit: a memory whose save is damaged starts again from nothing. A tab that was already open
still has the words, and saves them again with its next move.

## How a guess is judged

- A guess's words are its runs of letters, in any alphabet. Anything else only separates them, and
  case doesn't matter.
- A word names a subject if it's the subject's title, written as one word, or one of its other names
  in subjects.stet, give or take a final S.
- A guess is right when one of its words names the waterhole's subject, and its words name no more
  than three different subjects in all. The number of words doesn't matter, and several names for
  one subject count once. So `parts of a house` and `cars, dogs or homes?` are both right for Houses.
- A guess that names four or more subjects uncovers nothing, and gets "One subject at a time,
  please." Any other wrong guess "stirs no memory". Which of the two it gets depends only on what
  was typed, so the reply never gives the hidden subject away.
- A right guess uncovers only the waterhole that it was made at. Guessing takes no days.

She knows only so many names for each subject, and doesn't follow a phrase's meaning. So a fair
guess that uses none of them, such as `where people live` for Houses, is still turned away.

## How the brief was read

The owner has settled the first five, and what "The record" says of "A new best!" and "under way".

- A crossing follows a trail on the map. Two waterholes with no trail can't be crossed between, even
  if their subjects share a word.
- A hint or a refusal may be a clue to a hidden subject. The last hint's word can name one, as CARD
  does for Cards, and a refusal says whether the word is listed at the far waterhole.
- Choosing words is the player's job. The first hint doesn't warn that its route needs the right
  ones.
- "Start over" isn't offered on day 0.
- The brief accepts a crossing *exactly* when its word is listed, so a good word to a dry pool is
  accepted too. The page warns first, and the herd is then stranded.
- "Distant" means more than one trail from the start. The river is always named, and getting to a
  waterhole names it just as a guess does.
- In a crossing's word, only case and surrounding spaces are ignored. A plural is refused, with a
  nudge. The table was written by hand, so it will lack some fair answers.

## What's proved

The proofs are about the game's rules, and the record and memory that one tab holds. **The page
around them is only tested:** that it passes on the right waterhole, land and given words, shows the
warnings, hints and button labels that the rules call for, and saves every move and reads it back.

**Crossings** (game.stet, journey.stet)

- While the herd is walking, a crossing along a trail is accepted exactly when its word is listed
  under both subjects and isn't spent. It takes the trail's days. A refused crossing changes nothing
  in the game, and no journey has the same word twice.
- The forecast of water behind the page's warning is always right. A crossing strands the herd
  exactly when the pool was forecast to be dry.

**Routes** (routes.stet, land.stet, journey.stet)

A route is *open* if it keeps to the trails, finds water at each stop, has a different, listed,
unspent word for each crossing, and ends at the river.

- Every land has an open route from the start. This is checked each time that a land is made, and
  one that fails is drawn again.
- An open route really can be walked: each of its crossings is accepted.
- She finds the quickest open route, and finds none only when there's none. No journey reaches the
  river sooner than the land's quickest route, however it wanders.

**Hints and stars** (game.stet)

- A hint's route is open from where the herd is now, on this day, with the words that are left. So
  its word is accepted, finds water, and leaves a way to the river by the day that was promised.
- No route by the same trail is quicker than a hint's. Of the words that get there as soon, the
  hint's is first in the alphabet.
- With a waterhole next to the herd picked, asking gives a hint about that trail, exactly when a
  route by it is open.
- With nothing picked, or a distant waterhole, asking goes on with the showing hint. If none is
  showing, she points along a quickest route, as long as any is open.
- Asking about the same trail goes a step further about the same word, or stays at the answer.
  Asking about another begins at the first step.
- Asking never moves the herd, takes a day or names a place. If she has no hint to give, it changes
  nothing in the game.
- The first star is earned exactly at the river. The second also takes a quickest route. The third
  takes a journey that had no hint, and crossed on none of the given words.

**Named places** (game.stet, subjects.stet, wording.stet)

- A new game names just the start, its neighbors and the river. An accepted crossing adds just the
  place reached. A refused crossing, a hint and starting over leave the named places as they were.
- A guess uncovers its waterhole exactly when it's judged right for that waterhole's subject, and
  changes nothing else. That it's judged as "How a guess is judged" says is only tested.
- No guess is right for more than three subjects.
- With a hint showing or no route open, her reply to a right guess ends with her usual remark, on a
  new line. That this remark is the hint or the warning is only tested.

**Hidden subjects** (secrecy.stet)

- The labels on a place, her remarks and hints, and the refusal of a word tell you nothing about a
  hidden subject, apart from these clues:
  - its sample words;
  - whether there's still a way to the river, at all or by a trail that you ask about;
  - whether a refused word, or its singular, is listed at the far waterhole;
  - from the first hint, the next waterhole and the day of arrival;
  - from the riddle, that waterhole and its word's two meanings, first letter and length;
  - from the last hint, that waterhole and the word.
- That a riddle's meanings don't name the subject is only tested.

**The record** (record.stet, bookmark.stet)

- A land's best never gets worse. A journey replaces it exactly when it's at the river, and there's
  no best yet or it has more stars, or as many in fewer days.
- A best's stars and days stay together. When another tab has a different best, the better is kept.
- The word of a riddle or an answer becomes given, and stays given. Playing makes no other word
  given, and a journey that crossed on a given word never sets a best of three stars.
- A move in one land, or another tab's save for it, changes no other land.
- A game that's put aside comes back with the same journey, named places, hint and help taken, as
  long as its land is made the same again.
- "Next land" picks the land that "The record" above says.

These rules outlast a reload only if the save does. A given word that the browser wouldn't save, or
whose save is damaged, is forgotten at the next reload, and can then earn the third star.

**Her memory** (app.stet, play.stet, saves.stet)

- The word of each accepted crossing is added to its tab's memory, and no refused word is.
- Neither saving nor reading a save ever takes a word out of a tab's memory. That the words are
  stored, and come back, is only tested.
- The page stores nothing except through the one function that saves a move.

The proofs don't say that a call ever ends. They take on trust the small functions that look up a
word and a place's subject, and that tidy what's typed. The claims on her memory also trust Stet's
experimental model of a page.

## What's only tested

- Reading the table and looking a word up, against every line of the file, and tidying what's typed.
- The nudge for a plural, on every word in the table.
- Judging a guess, on phrases drawn at random around known subjects, and the reply to a wrong one.
- That making a land comes to an end. A test makes all 1,500, and walks each to the river.
- That every word in the table takes a herd to water in at least one of those lands.
- That the lands stay the same. A digest pins the subjects, drying and trails of all 1,500.
- That a game comes back from its saved text, on drawn games in drawn lands. Older saves and
  damaged saves are tried on the page, and so are drawn games that move between two tabs.
- Storing the record (saves.stet): old saves, a damaged journey or best, full storage, and tabs that
  have slept or missed a save. Drawn games across three lands and two tabs have to match a plain
  model.
- Storing her memory, and the warning: older, damaged and missed saves, and drawn moves in two tabs
  while storage fills and empties.
- The seasons' totals and the "under way" mark. One test opens the page with all 1,500 lands in the
  record, but the times above were measured by hand.
- All that the page draws and says. Besides fixed journeys, 24 drawn games in drawn lands are played
  on the page, with reloads and hints for picked trails. After each move, the map, the panel and the
  save have to match the game, and no hidden subject's title or picture may show.
- That her reply to the hint button is in view, in Chromium, on drawn games in windows of drawn
  sizes. No test has a phone's on-screen keyboard.
- That the header, the panel and both dialogs can be read in dark and light forced colors.
  test/forced_colors.py measures their contrast in Chromium's emulation, and needs Python 3.
- That no word in a riddle's meanings is a right guess for either end of its trail.

Nothing checks that the table's meanings are good English.

## The code

It's all in site/src.

| Part | Files |
|-|-|
| Words | meanings.txt, subjects, lexicon |
| Rules | terrain, routes, land, journey, game, bookmark, record |
| Making lands | seasons, layout, generator |
| State and sentences | play, saves, wording, secrecy |
| The map | map, scenery, trails, pool, herd, emblems |
| The rest of the page | app, panel, crossing, guessing, ending, journal, atlas, tiles, memory |

To add a word, add a line to meanings.txt, in alphabetical order. Its meanings mustn't use the word,
or any name of its subjects, and some land has to have a trail between two of those subjects. Lands
are made from the table, so a new word can change them. The digests in generator.tests then fail,
and should only be replaced if that's meant, since a saved journey that no longer fits its land
starts afresh.

The page uses Stet's look, icons, dialog and extra/zoomable. It leaves combobox, since suggestions
would give the answers away, and toasts, since a reply should stay by its field while you think. It
leaves extra/data_table too, since the journal and her memory are dictionary entries with no columns,
and the tiles have none either. The seasons stay buttons and not widgets/tabs, since they also choose
the season for the number field. The tiles are plain buttons that Tab reaches, so they need no
widgets/list_keys.
