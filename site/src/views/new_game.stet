import widgets/dialog
import ../rules/valley { ValleyNumber, valley_count }
import ../session

pub view NewGameDialog(current: ValleyNumber, on.close) {
  var number: ValleyNumber? = ValleyNumber.of(1 + Random.below(valley_count))

  fn start() {
    valley = @number else return
    session.start_over(valley)
    on.close()
  }

  <dialog.Dialog aria-label="Start a new game" on.close={on.close()}>
    // If the focus began in the field, a second Enter would erase the game.
    <h2 tabindex="-1" autofocus>"Start again from one shop"</h2>
    <form on.submit={start()}>
      <p>"This erases your game in valley {current}."</p>
      <label>
        "Valley number"
        <input inputmode="numeric" required value={edit @number}/>
      </label>
      <p class="note">
        "Choose from 1 to {valley_count}. A number always gives the same tastes and applicants, so a friend can try to beat you at it."
      </p>
      <footer>
        <button type="button" on.click={on.close()}>"Keep this game"</button>
        <button class="primary" disabled={@number is none}>"Start"</button>
      </footer>
    </form>
  </dialog.Dialog>
}
