import widgets/dialog { Dialog }
import ../game
import ../rules/evening { EveningNumber }

// Starts any evening, by its number.
pub view Chooser(on.close) {
  var number: EveningNumber? = game.tonight.number

  fn start() {
    game.start_evening(@number else return)
    on.close()
  }

  <Dialog aria-label="Choose an evening" on.close={on.close()}>
    <h2>"Choose an evening"</h2>
    <form on.submit={start()}>
      <label>
        "Number"
        <input inputmode="numeric" value={edit @number}/>
      </label>
      <p class="muted">
        "Each evening from 1 to 9999 has the same seven spills for everyone, so you can challenge a friend. Starting one ends the evening that you're in."
      </p>
      <footer>
        <button type="button" on.click={on.close()}>"Cancel"</button>
        <button class="primary" disabled={@number is none}>"Start"</button>
      </footer>
    </form>
  </Dialog>
}
