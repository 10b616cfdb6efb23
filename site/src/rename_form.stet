// The form that gives one of the player's orders a new title.
import widgets/dialog { Dialog }
import ./alerts { RefusalAlert, form_alert }
import ./orders { Order }
import ./shelving

pub view RenameForm(order: Order, on.close) {
  var title = "{order.title}"
  live alert = form_alert()

  fn submit() {
    shelving.rename(order.id, order.title.as_edited(@title)) catch refusal {
      @alert.show(refusal)
      Window.focus("new-title")
      return
    }

    on.close()
  }

  <Dialog class="rename-form" aria-label="Rename order" on.close={on.close()}>
    <form on.submit={submit()} on.input={@alert.clear()}>
      <h2>"Rename order"</h2>
      <label>
        "Title" <input id="new-title" autofocus autocomplete="off" value={edit @title}/>
      </label>
      <RefusalAlert class="refused" alert={@alert}/>
      <footer>
        <button type="button" on.click={on.close()}>"Cancel"</button>
        <button class="primary">"Save"</button>
      </footer>
    </form>
  </Dialog>
}
