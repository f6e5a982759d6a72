// Naming a distant waterhole from its sample words.
import ./play
import ./wording

pub view GuessForm(place: Int, is_neighbor: Bool) {
  var typed = ""
  var mistake = ""

  fn submit() {
    if @typed.is_blank() { return }
    if play.guess(place, @typed) {
      Window.focus(if is_neighbor { "word" } else { "all-trails" })
    } else {
      @mistake = wording.wrong_guess(@typed)
      @typed = ""
    }
  }

  <form class="stack" on.submit={submit()}>
    <label for="guess">"What is this waterhole’s subject?"</label>
    <div class="entry">
      <input
        id="guess"
        value={edit @typed}
        autocomplete="off"
        autocapitalize="none"
        autofocus={not is_neighbor}
      />
      <button>"Guess"</button>
    </div>
    <p id="guess-mistake" class="mistake" role="alert">{@mistake}</p>
    <small class="muted">"Name it, and she’ll recall how the words that lead there begin."</small>
  </form>
}
