// The clipboard, with the order and how each of its items stands.
import icons { Icon }
import ./alerts { RefusalAlert, form_alert }
import ./game
import ./help { Rules }
import ./item_art { ItemArt }
import ./item_rules
import ./ledger
import ./links { CopyLink }
import ./order_book
import ./orders { Order }
import ./own_orders
import ./pieces { Piece }
import ./saves
import ./shipping_label { StarRow }
import ./wording
import ./writing

// The first few lists are short, which leaves room to teach the rules.
const teaching_orders = 3

pub view PackingList(order: Order, on.clock_out) {
  // The twelve are one series, and the player's own orders are another.
  live is_own = not order_book.all.has(order)
  live series = if @is_own { ledger.own } else { order_book.all }

  place = @series.find(order) else return

  <section class="clipboard light" aria-label="Packing list">
    <p class="particulars">
      <span>
        if @is_own { "Your order" } else { "Order" }
        " {place + 1} of {@series.size}"
      </span>
      <span>"Film: {wording.yards(order.roll_inches)}"</span>
    </p>
    <h2 class.own={@is_own}>{wording.one_line(order.title)}</h2>
    <p class="note">{order.note}</p>
    if @is_own { <CopyLink class="share small" order={order}/> }
    <ul>
      for index, piece in game.load.pieces key piece.item.name {
        <Entry piece={piece} index={index}/>
      }
    </ul>
    if not @is_own and place < teaching_orders { <aside><Rules/></aside> }
    if ledger.progress.best_score(order) is some(spare) { <Best order={order} spare={spare}/> }
    <footer>
      <p class="verdict" role="status">
        match game.phase {
          :packing => "{wording.verdict(game.report)}"
          :spinning(_) => "Stand clear of the turntable."
          :wrapped => "{wording.outcome(game.report.spare, order.foreman_spare())}"
        }
      </p>
      <Actions next={@series.get(place + 1)} on.clock_out={on.clock_out()}/>
    </footer>
  </section>
}

pub view BenchList(on.start_afresh, on.write_item: Int) {
  <section class="clipboard light bench" aria-label="The bench's packing list">
    <p class="particulars">
      <span>"{game.load.pieces.size} of {item_rules.max_items} items"</span>
      <span>"Film: {wording.yards(own_orders.roll_for(game.report.needed()))}"</span>
    </p>
    <h2>"The bench"</h2>
    <label class="title">
      "Title"
      <input
        id="order-title"
        autocomplete="off"
        value={wording.one_line(saves.bench_title)}
        on.input={saves.keep_bench_title(value)}
      />
    </label>
    if game.load.pieces.is_empty() {
      <p class="note">
        "Set a puzzle for a friend. Add three items or more, or "
        <button class="link" on.click={on.start_afresh()}>"copy an order"</button>
        ", and huddle them. Your layout will be the one to beat."
      </p>
    }
    <ul tabindex="-1">
      for index, piece in game.load.pieces key piece.item.name {
        <Entry piece={piece} index={index}>
          <button
            class="ghost icon"
            aria-label="Change {wording.one_line(piece.item.name)}"
            on.click={on.write_item(index)}
          >
            <Icon name={icons.pencil}/>
          </button>
          <button
            class="ghost icon"
            aria-label="Remove {wording.one_line(piece.item.name)}"
            on.click={game.rework(game.load.without(index))}
          >
            <Icon name={icons.trash_2}/>
          </button>
        </Entry>
      }
    </ul>
    <Publishing/>
  </section>
}

// A refusal takes the verdict's place, until the bench is changed.
view Publishing() {
  live alert = form_alert()

  task clear_alert {
    restart on game.load, saves.bench_title, ledger.own.size

    @alert.clear()
  }

  // On a phone, the title or the tape may be a scroll away.
  fn publish() {
    writing.publish() catch refusal {
      @alert.show(refusal)
      if refusal == :title_length { Window.focus("order-title") }
      return
    }

    Window.scroll_into_view("sign")
  }

  <footer>
    <RefusalAlert class="verdict refused" alert={@alert}/>
    if @alert.refusal is none {
      <p class="verdict" role="status">
        {wording.bench_verdict(game.load.pieces.size, game.report)}
      </p>
    }
    <div class="actions"><button class="primary" on.click={publish()}>"Publish"</button></div>
  </footer>
}

view Best(order: Order, spare: Int) {
  <p class="best">
    <span>"Your best: {wording.inches(spare)}"</span>
    <StarRow stars={order.stars_for(spare)}/>
    <button class="link" on.click={game.restore_best()}>"Put it back"</button>
  </p>
}

view Actions(next: Order?, on.clock_out) {
  <div class="actions">
    if game.phase == :wrapped {
      <button on.click={game.repack()}>"Repack"</button>
      if next is some(order) {
        <button class="primary" on.click={game.open(order)}>"Next order"</button>
      } else {
        <button class="primary" on.click={on.clock_out()}>"Clock out"</button>
      }
    } else {
      <button class="primary" disabled={not game.can_wrap} on.click={game.wrap()}>"Wrap it"</button>
    }
  </div>
}

view Entry(piece: Piece, index: Int, children: view()) {
  live reach = piece.item.shape.radius()
  live bare = piece.sharp_corners.count(corner => game.report.bare_corners.has(corner))

  <li class.selected={game.selected == index}>
    <svg class="picture" viewBox="{-@reach} {-@reach} {2 * @reach} {2 * @reach}" aria-hidden="true">
      <ItemArt item={piece.item} index={index}/>
    </svg>
    <span class="name">"{wording.one_line(piece.item.name)} "</span>
    if game.report.is_loose(piece) {
      <span class="stamp fault">"Loose"</span>
    } else if @bare > 0 {
      <span class="stamp fault">{@bare.with_noun("bare corner")}</span>
    } else if piece.item.is_wobbly {
      <span class="stamp">"Held"</span>
    } else if piece.sharp_corners.is_empty() {
      <span class="stamp steady">"Steady"</span>
    } else {
      <span class="stamp">"Buried"</span>
    }
    children()
  </li>
}
