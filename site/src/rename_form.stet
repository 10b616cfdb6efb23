// The form that gives one of the player's orders a new title.
import widgets/dialog { Dialog }
import ./game
import ./orders { Order }
import ./refusals { Refusal }
import ./wording

pub view RenameForm(order: Order, on.close) {
  var title = wording.one_line(order.title)
  var refusal: Refusal? = none
  var attempts = 0

  fn submit() {
    @attempts += 1
    game.rename(order.id, wording.as_edited(order.title, @title)) catch refusal {
      @refusal = refusal
      Window.focus("new-title")
      return
    }

    on.close()
  }

  <Dialog class="rename-form" aria-label="Rename order" on.close={on.close()}>
    <form on.submit={submit()} on.input={@refusal = none}>
      <h2>"Rename order"</h2>
      <label>
        "Title" <input id="new-title" autofocus autocomplete="off" value={edit @title}/>
      </label>
      if @refusal is some(refusal) {
        <p role="alert" key={@attempts}>{wording.refusal(refusal)}</p>
      }
      <footer>
        <button type="button" on.click={on.close()}>"Cancel"</button>
        <button class="primary">"Save"</button>
      </footer>
    </form>
  </Dialog>
}
