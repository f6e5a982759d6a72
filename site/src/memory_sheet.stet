// The dialog that lists the words in her memory, with all of their meanings.
import widgets/dialog { Sheet }
import ./definition { Definition }
import ./lexicon { entries }
import ./play

pub view MemorySheet(on.close) {
  live found = entries.filter(entry => play.remembered.has(entry.word))

  <Sheet side={:right} aria-label="Her memory" on.close={on.close()}>
    <div class="row">
      <h2>"Her memory"</h2>
      <button class="end" on.click={on.close()}>"Close"</button>
    </div>
    <p id="tally">"You’ve found {@found.size} of her {entries.size} words."</p>
    if @found.is_empty() {
      <p class="muted">"Each word that you cross on is kept here, with all of its meanings."</p>
    }
    for entry in @found key entry.word {
      <article><Definition word={entry.word} senses={entry.senses}/></article>
    }
  </Sheet>
}
