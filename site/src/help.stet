// How to play.
import widgets/dialog { Dialog }
import widgets/shortcuts
import ./commands
import ./markers { Spike, Tag }

pub view Help(on.close) {
  <Dialog class="help" aria-label="How to play" on.close={on.close()}>
    <header>
      <h2>"How to play"</h2>
      <button on.click={on.close()}>"Close"</button>
    </header>
    <p>
      "The warehouse is down to its last few yards of film. Huddle each load until the film goes "
      "round it, and whatever's left on the roll is your score."
    </p>
    <Rules/>
    <p>
      "Drag an item to slide it, and keep pulling to lift it over the others. Turn a crate or a "
      "plank by its yellow knob, or with the mouse wheel. On a keyboard, Tab picks an item."
    </p>
    <shortcuts.Sheet class="keys" commands={commands.all}/>
    <h2 class="part">"Write your own"</h2>
    <p>
      "In Orders, press Write an order to open the bench. Add three to twelve items, or press Start "
      "afresh to copy an order's load. Huddle them with nothing loose and nothing bare, give the "
      "order a title, and press Publish. Your layout becomes the foreman's, and the roll is the "
      "film that it needs, plus 10 percent."
    </p>
    <p>
      "Your orders follow the twelve, fifty at most, and don't count in the shift's totals. Copy "
      "link gives an address that holds the whole order, and none of your progress. Whoever opens "
      "it gets the order in their own list."
    </p>
    <p>
      "Rename, in Orders, changes the title of one of your orders, which keeps its best and its "
      "stars. A link that was copied earlier has the old title, and counts as a different order."
    </p>
  </Dialog>
}

// The three rules, each beside the mark that shows it's being broken.
pub view Rules() {
  <div class="rules">
    <Rule text="The film has to reach all the way round.">
      <path class="short" d="M 0 -14 Q 26 -14 38 18"/>
      <path class="film" d="M -38 18 Q -26 -14 0 -14"/>
    </Rule>
    <Rule text="Wobbly items have to touch the film.">
      <g transform="scale(1.4)"><Tag is_loose={true}/></g>
    </Rule>
    <Rule text="Sharp corners stay two inches inside it."><Spike is_bare={true}/></Rule>
  </div>
}

view Rule(text: Str, children: view()) {
  <p><svg viewBox="-44 -44 88 88" aria-hidden="true">children()</svg>{text}</p>
}
