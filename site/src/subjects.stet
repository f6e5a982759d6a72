// The subjects by which the Matriarch remembers the land.
import unicode

// `samples` are the words that a distant waterhole may show. None of them has a second subject, so
// they never give a crossing away.
pub table Subject | title: Str    | samples: Str {
  trees           | "Trees"       | "oak willow twig acorn birch sapling"
  luggage         | "Luggage"     | "duffel satchel valise backpack holdall carry-on"
  dogs            | "Dogs"        | "poodle kennel beagle leash woof terrier"
  sea_life        | "Sea life"    | "squid walrus lobster dolphin oyster cod"
  mail            | "Mail"        | "envelope parcel postcard courier sender pen-pal"
  birds           | "Birds"       | "sparrow owl wren plumage heron chirp"
  body            | "The body"    | "ankle liver thigh lung chin wrist"
  music           | "Music"       | "melody cello tempo choir oboe sonata"
  money           | "Money"       | "dollar wage loan debt budget cash"
  computers       | "Computers"   | "laptop pixel modem software login cursor"
  cards           | "Cards"       | "joker rummy canasta whist croupier cribbage"
  cars            | "Cars"        | "sedan wiper gearbox hubcap airbag bumper"
  ships           | "Ships"       | "yacht keel galleon rudder ferry canoe"
  cooking         | "Cooking"     | "simmer ladle recipe oven saute wok"
  clothes         | "Clothes"     | "trousers scarf blouse denim sweater mitten"
  tools           | "Tools"       | "pliers chisel wrench crowbar lathe trowel"
  weather         | "Weather"     | "fog thunder sleet humid blizzard gale"
  space           | "Space"       | "comet galaxy nebula planet asteroid eclipse"
  law             | "The law"     | "jury verdict felony alibi attorney witness"
  theater         | "Theater"     | "matinee usher rehearse mime audition playbill"
  books           | "Books"       | "chapter novel author preface sequel glossary"
  sports          | "Sports"      | "umpire stadium referee hockey trophy athlete"
  houses          | "Houses"      | "attic porch chimney cellar hallway balcony"
  royalty         | "Royalty"     | "throne duchess scepter palace tiara reign"
  math            | "Math"        | "algebra fraction theorem equation decimal cosine"
  electricity     | "Electricity" | "volt ampere watt ohm dynamo diode"
  insects         | "Insects"     | "wasp moth larva termite gnat aphid"
  farms           | "Farms"       | "tractor barn harvest silo hay pasture"
  army            | "The army"    | "sergeant platoon barracks infantry cadet grenade"
  rivers          | "Rivers"      | "estuary rapids weir meander upstream eddy"
}

// What else a player might fairly call each subject.
table other_names(subject: Subject) -> Str {
  :trees       => "forest wood woodland forestry"
  :luggage     => "bag baggage suitcase travel packing"
  :dogs        => "puppy puppies canine hound"
  :sea_life    => "sea sealife ocean marine fish seafood aquatic"
  :mail        => "post postal postage letter"
  :birds       => "avian fowl birdlife"
  :body        => "body bodies anatomy"
  :music       => "musical instrument orchestra song"
  :money       => "finance bank banking currency economics"
  :computers   => "computing tech technology internet pc"
  :cards       => "poker casino gambling"
  :cars        => "auto automobile vehicle driving motoring"
  :ships       => "boat boating sailing nautical vessel"
  :cooking     => "cook cookery kitchen food baking"
  :clothes     => "clothing fashion garment apparel"
  :tools       => "workshop hardware diy carpentry woodwork toolbox"
  :weather     => "climate storm meteorology"
  :space       => "astronomy universe cosmos star"
  :law         => "law legal court courtroom crime justice trial"
  :theater     => "theatre stage drama acting play"
  :books       => "literature reading writing library publishing"
  :sports      => "athletics sporting"
  :houses      => "home building housing room architecture"
  :royalty     => "royal monarch monarchy king queen nobility"
  :math        => "mathematics arithmetic geometry number"
  :electricity => "electric electrical electronics power circuit"
  :insects     => "bug minibeast entomology"
  :farms       => "farming agriculture farmyard"
  :army        => "army armies military soldier war warfare"
  :rivers      => "stream waterway"
}

// A guess may name only so many subjects, so that reciting them all at once doesn't work.
const most_subjects = 3

// A guess is right if it uses one of the subject's names, as "breeds of dog" does.
pub fn Subject.is_called(self, guess: Str) -> Bool {
  @has_name_among(words_of(guess)) and not names_too_many(guess)
}

// There's no phrase that a player could paste at every waterhole to uncover the map.
pub proof fn no_guess_fits_all(guess: Str) {
  claim Subject.all.count(subject => subject.is_called(guess)) <= 3

  if names_too_many(guess) {
    prove every subject: Subject { not subject.is_called(guess) }
  }
}

pub fn names_too_many(guess: Str) -> Bool {
  words = words_of(guess)
  Subject.all.count(subject => subject.has_name_among(words)) > most_subjects
}

// Returns the runs of letters, in lowercase.
fn words_of(guess: Str) -> List<Text> {
  runs = unicode.split_where(guess, c => not unicode.is_letter(c))
  runs.filter(run => not run.is_empty()).map(run => unicode.lower(run))
}

fn Subject.has_name_among(self, words: [Text]) -> Bool {
  names = "{@title.lower_ascii().replace(" ", "")} {other_names(self)}"
  names.words().list().any(name => words.any(word => is_same_noun(word, name)))
}

fn is_same_noun(a: Str, b: Str) -> Bool {
  a == b or b.strip_suffix("s") == a or a.strip_suffix("s") == b
}
