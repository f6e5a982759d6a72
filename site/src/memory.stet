// The Matriarch's memory: every word that has ever carried this player's herd.
import json { Json }
import storage
import widgets/dialog { Sheet }
import ./lexicon { entries }

data Memory { words: List<Text> = [] }
Memory is Json

live memory = storage.slot("memory", Memory {})

pub fn remember(word: Str) {
  @memory.change(it => if not it.words.has(word) { it.words.push(word) })
}

pub view WordBook(on.close) {
  live found = entries.filter(entry => @memory.value.words.has(entry.word))

  <Sheet side={:right} aria-label="Her memory" on.close={on.close()}>
    <div class="row">
      <h2>"Her memory"</h2>
      <button class="end" on.click={on.close()}>"Close"</button>
    </div>
    <p id="tally">"You’ve found {@found.size} of her {entries.size} words."</p>
    if @found.is_empty() {
      <p class="muted">"Each word that you cross on is kept here, with all of its meanings."</p>
    }
    for entry in @found key entry.word {
      <article>
        <h3>{entry.word.upper_ascii()}</h3>
        for sense in entry.senses key sense.subject {
          <p><b>"{sense.subject.title}: "</b>{sense.meaning}</p>
        }
      </article>
    }
  </Sheet>
}
