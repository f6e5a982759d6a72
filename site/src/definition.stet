// A word and its meanings, as a dictionary gives them.
import ./lexicon { Sense }

pub view Definition(word: Str, senses: [Sense]) {
  <h3>{word.upper_ascii()}</h3>
  for sense in senses key sense.subject {
    <p><b>"{sense.subject.title}: "</b>{sense.meaning}</p>
  }
}
