// The clipboard at the bench, with the title, the items to change or remove, and Publish.
import icons { Icon }
import ./alerts { RefusalAlert, form_alert }
import ./clipboard { Foot, ItemList, ListedItem, Note, Sheet }
import ./game
import ./item_rules
import ./ledger
import ./own_orders
import ./saves
import ./wording
import ./writing

pub view BenchList(on.start_afresh, on.write_item: Int) {
  <Sheet
    aria-label="The bench's packing list"
    count="{game.load.pieces.size} of {item_rules.max_items} items"
    roll_inches={own_orders.roll_for(game.report.needed())}
    title="The bench"
  >
    <label class="title">
      "Title"
      <input
        id="order-title"
        autocomplete="off"
        value="{saves.bench_title}"
        on.input={saves.keep_bench_title(value)}
      />
    </label>
    if game.load.pieces.is_empty() {
      <Note>
        "Set a puzzle for a friend. Add three items or more, or "
        <button class="link" on.click={on.start_afresh()}>"copy an order"</button>
        ", and huddle them. Your layout will be the one to beat."
      </Note>
    }
    <ItemList class="items" tabindex="-1" has_buttons={true}>
      for index, piece in game.load.pieces key piece.item.name {
        <ListedItem piece={piece} index={index}>
          <button
            class="ghost icon"
            aria-label="Change {piece.item.name}"
            on.click={on.write_item(index)}
          >
            <Icon name={icons.pencil}/>
          </button>
          <button
            class="ghost icon"
            aria-label="Remove {piece.item.name}"
            on.click={game.rework(game.load.without(index))}
          >
            <Icon name={icons.trash_2}/>
          </button>
        </ListedItem>
      }
    </ItemList>
    <Publishing/>
  </Sheet>
}

// A refusal takes the verdict's place, until the bench is changed.
view Publishing() {
  live alert = form_alert()

  task clear_alert {
    restart on game.load, saves.bench_title, ledger.own.size

    @alert.clear()
  }

  // On a phone, the title or the tape may be a scroll away.
  fn publish() {
    writing.publish() catch refusal {
      @alert.show(refusal)
      if refusal == :title_length { Window.focus("order-title") }
      return
    }

    Window.scroll_into_view("sign")
  }

  <Foot>
    view verdict() {
      <RefusalAlert class="verdict refused" alert={@alert}/>
      if @alert.refusal is none {
        <p class="verdict" role="status">
          {wording.bench_verdict(game.load.pieces.size, game.report)}
        </p>
      }
    }
    <button class="primary" on.click={publish()}>"Publish"</button>
  </Foot>
}
