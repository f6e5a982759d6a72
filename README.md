# The Matriarch's Double Meanings

A word game. The oldest elephant remembers each waterhole as a subject, and walks between two when
you type a word that belongs to both: TRUNK for trees and luggage, BARK for trees and dogs. Lead the
herd to the river before the pools dry.

It's a page of HTML and SVG, written in Stet. Stet's pages are experimental, and this one has only
been tried in Chromium.

    stet run --watch    # serves the page, and prints its address
    stet test           # runs the tests
    stet prove          # proves the claims
    stet release        # writes the site to site/dist

## Open questions

The brief doesn't settle these. Each says what the game does today, and what it could do instead.

1. **May the last hint's word name a hidden subject?** It can, as in "The word is CARD" for Cards.
   Following the hints meets that in 35 lands. Walking on the word names the place anyway, but the
   search could put such words last.
2. **May a refusal say that a word is listed at a hidden waterhole?** It does, so a player can probe
   for the subject at no cost. It could speak only of the near end until the far one is named.
3. **Should the first hint warn that the choice of word matters?** Its route needs the right words.
   In "The dry months", land 329, following it on HEAD, RUN, WORM and FORK spends every word for the
   last trail. No other land does this to a player who follows the hints from the start.
4. **Should starting over forgive hints?** It does, so copying them earns all three stars. It isn't
   offered on day 0, so a hint there is only forgiven after a walk.
5. **Should a good word be refused at a dry pool, or accepted with no trail?** Neither is, as "How
   the brief was read" explains.
6. **Should more be saved?** Only the current land is, so its stars and named places go when you
   leave it. A browser that's killed can lose its last minute of saves, and a change to the table
   can restart a saved journey. Each would need a new form of save.

## How to play

- **Pick a waterhole and type a word.** The number on a trail is how many days it takes. A pool with
  "2 days left" still has water after a walk of 2 days. Only walking takes time, so a wrong word
  costs nothing.
- **Guess a distant waterhole's subject** from its three sample words. When the herd is next to it,
  you'll then see the first letter and the length of each word that leads there.
- **Ask for a hint** to get the way, then a riddle, and then the word. It stays until the herd
  walks or starts over.
- **Earn three stars:** for reaching the river, for the quickest route, and for needing no hint.
  Starting over gives back your words and forgives your hints, and named places stay named.

There are 533 words in 30 subjects, and 500 numbered lands in each of three seasons. The browser
keeps your journey, and collects every word that you've crossed on under "Her memory". Every open
tab shows the same journey. Going to another land gives it up, along with the places that you've
named, and "Choose a land" warns of that.

## How a guess is judged

- A guess's words are its runs of letters, in any alphabet. Anything else only separates them, and
  case doesn't matter.
- A word names a subject if it's the subject's title, written as one word, or one of its other names
  in subjects.stet, give or take a final S.
- A guess is right when one of its words names the waterhole's subject, and its words name no more
  than three different subjects in all. The number of words doesn't matter, and several names for
  one subject count once. So `parts of a house` and `cars, dogs or homes?` are both right for Houses.
- A guess that names four or more subjects uncovers nothing, and gets "One subject at a time,
  please." Any other wrong guess "stirs no memory". Which of the two it gets depends only on what
  was typed, so the reply never gives the hidden subject away.
- A right guess uncovers only the waterhole that it was made at. Guessing takes no days.

She knows only so many names for each subject, and doesn't follow a phrase's meaning. So a fair
guess that uses none of them, such as `where people live` for Houses, is still turned away.

## How the brief was read

- A crossing follows a trail on the map. Two waterholes with no trail can't be crossed between, even
  if their subjects share a word.
- The brief accepts a crossing *exactly* when its word is listed, so a good word to a dry pool is
  accepted too. The page warns first, and the herd is then stranded.
- "Distant" means more than one trail from the start. The river is always named, and getting to a
  waterhole names it just as a guess does.
- In a crossing's word, only case and surrounding spaces are ignored. A plural is refused, with a
  nudge. The table was written by hand, so it will lack some fair answers.

## What's proved

**Crossings** (game.stet, journey.stet)

- While the herd is walking, a crossing along a trail is accepted exactly when its word is listed
  under both subjects and isn't spent. It takes the trail's days. A refused crossing changes nothing
  in the game, and no journey has the same word twice.
- A crossing strands the herd exactly when the check behind the page's warning said that it would.
  That the page shows the warning is only tested.
- The page only asks her to remember a word after a crossing on it has been accepted (app.stet).
  That it always asks, and what's then stored, are only tested.

**Routes, hints and stars** (routes.stet, land.stet, journey.stet, game.stet)

- Every land has an open route from the start: one that keeps to the trails, finds water at each
  stop, and has a different, listed word for each crossing. This is checked each time that a land is
  made, and one that fails is drawn again.
- An open route really can be walked. Each of its crossings is accepted, and it ends at the river.
- The search finds the quickest open route, and says that there's none only when that's so. No
  journey can beat its land's best time, however it wanders.
- A hint's route is open from where the herd is now, on this day, with the words that are left, and
  none is quicker. If any route is open, asking gives a hint. It takes no days.
- The crossing that a hint names is on a listed, unspent word, finds water, and leaves a way to the
  river by the day that was promised.
- The first star is earned exactly at the river. The second also needs that no route from the start
  is quicker, and the third that no hint was given since the herd last set out.

**Named places** (game.stet, subjects.stet)

- A new game names just the start, its neighbors and the river. An accepted crossing adds just the
  place reached. A refused crossing, a hint and starting over leave the named places as they were.
- A guess uncovers its waterhole exactly when it's judged right for that waterhole's subject, and
  changes nothing else. That the judging follows the rule above is only tested.
- No guess is right for more than three subjects.

**Hidden subjects** (secrecy.stet)

- A place's name, its water, its outlook, the remark after a crossing or a right guess, a hint's
  sentence and a refusal all read the same whatever the hidden subjects are, apart from these clues:
  the samples, whether there's still a way to the river, what a hint tells, and whether a refused
  word or its singular is listed at the far waterhole. What the views draw around those sentences is
  only tested.
- The first hint tells no more than the next waterhole and the day of arrival. The riddle tells no
  more than that waterhole and its word's two meanings, first letter and length. The last hint tells
  no more than that waterhole and the word.

**Saving** (bookmark.stet)

- Any game, resumed from its bookmark in the same land, has the same journey, the same named places,
  the same hint and the same claim to the third star. That the page stores the bookmark, reads it
  back and makes the same land again is only tested.

The proofs cover calls that return. They share with the code the small functions that look up a word
and a place's subject, and that tidy what's typed. The claim on her memory also trusts Stet's
experimental model of a page.

## What's only tested

- Reading the table and looking a word up, against every line of the file, and tidying what's typed.
- The nudge for a plural, on every word in the table.
- Judging a guess, on phrases drawn at random around known subjects, and the reply to a wrong one.
- That making a land comes to an end. A test makes all 1,500, and walks each to the river.
- That the lands stay the same. A digest pins the subjects, drying and trails of all 1,500.
- That a game comes back from its saved text, on drawn games in drawn lands. An older save and
  damaged saves are tried on the page, and so are drawn games that move between two tabs.
- All that the page draws and says, and the order of the three hints. Besides fixed journeys, 24
  drawn games in drawn lands are played on the page, with reloads. After each move, the map, the
  panel and the save have to match the game, and no hidden subject's title or picture may show.
- That no word in a riddle's meanings is a right guess for either end of its trail.

Nothing checks that the table's meanings are good English.

## The code

It's all in site/src.

| Part | Files |
|-|-|
| Words | meanings.txt, subjects, lexicon |
| Rules | terrain, routes, land, journey, game, bookmark |
| Making lands | seasons, layout, generator |
| State and sentences | play, wording, secrecy |
| The map | map, scenery, trails, pool, herd, emblems |
| The rest of the page | app, panel, crossing, guessing, ending, journal, atlas, memory |

To add a word, add a line to meanings.txt, in alphabetical order. Its meanings mustn't use the word,
or any name of its subjects. Lands are made from the table, so a new word can change them. The
digests in generator.tests then fail, and should only be replaced if that's meant, since a saved
journey that no longer fits its land starts afresh.

The page uses Stet's look, icons, dialog and extra/zoomable. It leaves combobox, since suggestions
would give the answers away, and toasts, since a reply should stay by its field while you think. It
leaves extra/data_table too, since the journal and her memory are dictionary entries with no columns.
