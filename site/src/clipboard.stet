// The parts of the clipboard, from which an order's packing list and the bench's are both made.
import ./game
import ./item_art { ItemArt }
import ./labels { Label }
import ./pieces { Piece }
import ./wording

// `count` is for the top left corner. A player's own title is shown just as it was typed.
pub view Sheet(
  count: Str,
  roll_inches: Int,
  title: Label,
  is_own_title: Bool = false,
  children: view(),
  ...section,
) {
  <section ... class="clipboard light">
    <p class="particulars">
      <span>{count}</span>
      <span>"Film: {wording.yards(roll_inches)}"</span>
    </p>
    <h2 class.own={is_own_title}>{title}</h2>
    children()
  </section>
}

pub view Note(children: view()) { <p class="note">children()</p> }

// Its children are `ListedItem`s.
pub view ItemList(has_buttons: Bool = false, children: view(), ...ul) {
  <ul ... class.with-buttons={has_buttons}>children()</ul>
}

// An item with a stamp for how it stands, and then any buttons.
pub view ListedItem(piece: Piece, index: Int, children: view()) {
  live reach = piece.item.shape.radius()
  live bare = piece.sharp_corners.count(corner => game.report.bare_corners.has(corner))

  <li class.selected={game.selected == index}>
    <svg class="picture" viewBox="{-@reach} {-@reach} {2 * @reach} {2 * @reach}" aria-hidden="true">
      <ItemArt item={piece.item} index={index}/>
    </svg>
    <span class="name">"{piece.item.name} "</span>
    if game.report.is_loose(piece) {
      <span class="stamp fault">"Loose"</span>
    } else if @bare > 0 {
      <span class="stamp fault">{@bare.with_noun("bare corner")}</span>
    } else if piece.item.is_wobbly {
      <span class="stamp">"Held"</span>
    } else if piece.sharp_corners.is_empty() {
      <span class="stamp steady">"Steady"</span>
    } else {
      <span class="stamp">"Buried"</span>
    }
    children()
  </li>
}

// The verdict, and under it the buttons, which are the children.
pub view Foot(verdict: view(), children: view()) {
  <footer>
    verdict()
    <div class="actions">children()</div>
  </footer>
}
