// The built-in table of double meanings.
import unicode
import ./subjects { Subject }

pub data Sense { subject: Subject, meaning: Text }
pub data Entry { word: Text, senses: List<Sense> }

const source: Str = embed "meanings.txt"

pub const entries: List<Entry> = source.lines().map(parse_entry)

// Reads a line such as "bark | trees: a rough outer coat | dogs: a sharp, loud cry". This runs at
// build time, so a mistake in the table stops the build.
fn parse_entry(line: Str) -> Entry {
  parts = line.split('|').list()
  Entry { word: parts[0].trim(), senses: parts[1..].map(parse_sense) }
}

fn parse_sense(part: Str) -> Sense {
  (name, meaning) = part.cut(':')
  Sense {
    subject: Subject.from_name(name.trim()) else panic("the table names an unknown subject"),
    meaning: (meaning else panic("a sense in the table has no meaning")).trim(),
  }
}

// Turns what someone typed into the table's spelling.
pub fn normalize(typed: Str) -> Text { unicode.lower(unicode.trim(typed)) }

fn Entry.is_under(self, subject: Subject) -> Bool { @senses.any(sense => sense.subject == subject) }

pub fn is_listed(word: Str, subject: Subject) -> Bool {
  entries.any(entry => entry.word == word and entry.is_under(subject))
}

// Returns every word that's listed under both subjects.
pub fn shared_words(a: Subject, b: Subject) -> List<Text> {
  claim every word in result { is_listed(word, a) and is_listed(word, b) }
  claim every word: Text {
    if is_listed(word, a) and is_listed(word, b) { result.has(word) }
  }

  under_b = words_under(b)
  words_under(a).filter(word => under_b.has(word))
}

fn words_under(subject: Subject) -> List<Text> {
  entries.filter(entry => entry.is_under(subject)).map(entry => entry.word)
}

pub fn senses(word: Str) -> List<Sense> {
  entry = entries.first_where(entry => entry.word == word) else return []
  entry.senses
}

pub fn meaning(word: Str, subject: Subject) -> Text? {
  senses(word).first_where(sense => sense.subject == subject)?.meaning
}

// How a word ends, and how its plural may.
const plural_endings: List<(Text, Text)> = [
  ("", "s"), ("s", "ses"), ("x", "xes"), ("ch", "ches"), ("sh", "shes"), ("y", "ies"), ("f", "ves"),
  ("a", "ae"), ("is", "es"), ("ix", "ices"), ("ex", "ices"),
  ("foot", "feet"), ("tooth", "teeth"), ("mouse", "mice"),
]

// Returns the word in the table of which this is a plural.
pub fn singular(plural: Str) -> Text? {
  candidates = plural_endings.filter_map(((one, many)) => "{try plural.strip_suffix(many)}{one}")
  candidates.first_where(word => not senses(word).is_empty())
}
