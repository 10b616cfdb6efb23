// The form that adds an item to the bench, or changes one.
import widgets/dialog { Dialog }
import ./alerts { RefusalAlert, form_alert }
import ./item_art { ItemArt }
import ./item_rules
import ./items { Item, Kind, Shape }
import ./labels { Label }
import ./markers { Spike }
import ./wording
import ./writing

table size_labels(kind: Kind) -> List<Text> {
  :drum  => ["Across"]
  :plank => ["Length", "Width"]
  :crate => ["Width", "Depth"]
  :ell   => ["Width", "Depth", "Arms"]
}

table usual_shape(kind: Kind) -> Shape {
  :drum  => :drum(14)
  :plank => :plank(26, 5)
  :crate => :crate(12, 12)
  :ell   => :ell(24, 20, 8)
}

// `original` is none for a new item. `index` is its place on the packing list, for its paint.
pub view ItemForm(original: Item?, index: Int, on.close) {
  var name = "{original?.name else ""}"
  var kind = original?.shape.kind() else Kind.crate
  var sizes = typed_sizes(original?.shape else usual_shape(:crate))
  var is_wobbly = original?.is_wobbly else false
  var spikes: List<Int> = original?.sharp_corners else []

  live alert = form_alert()
  live heading = if original is none { "New item" } else { "Change item" }
  live shape = read_shape(@kind, @sizes)

  // While a size is wrong, the picture has the usual ones.
  live item = Item {
    name: Label(item_rules.tidied(original?.name.as_edited(@name) else @name)),
    shape: @shape else usual_shape(@kind),
    is_wobbly: @is_wobbly,
    sharp_corners: @spikes,
  }

  fn choose(chosen: Kind) {
    if chosen == @kind { return }
    @kind = chosen
    @sizes = typed_sizes(usual_shape(chosen))
    @spikes = []
    @alert.clear()
  }

  fn toggle(corner: Int) {
    @spikes = @kind.outward_corners.filter(other => @spikes.has(other) != (other == corner))
  }

  fn submit() {
    if @shape is none { return @alert.show(:wrong_size(@kind)) }
    writing.keep_item(original?.name, @item) catch refusal { return @alert.show(refusal) }
    on.close()
  }

  <Dialog class="item-form" aria-label={@heading} on.close={on.close()}>
    <form on.submit={submit()} on.input={@alert.clear()}>
      <div class="fields">
        <h2>{@heading}</h2>
        <label>"Name" <input autofocus autocomplete="off" value={edit @name}/></label>
        <div class="segmented" role="group" aria-label="Shape">
          for choice in Kind.all {
            <button type="button" aria-pressed={choice == @kind} on.click={choose(choice)}>
              {choice.label}
            </button>
          }
        </div>
        <div class="sizes">
          for i, label in size_labels(@kind) key i {
            <label>
              {label}
              <input
                inputmode="numeric"
                autocomplete="off"
                aria-describedby="size-rule"
                value={edit @sizes[i]}
              />
            </label>
          }
        </div>
        <small id="size-rule" class="muted">{wording.refusal(:wrong_size(@kind))}</small>
      </div>
      <div class="looks">
        <Picture item={@item} index={index} on.toggle={toggle(value)}/>
        <label><input type="checkbox" checked={edit @is_wobbly}/>"Wobbly"</label>
      </div>
      <footer>
        <RefusalAlert class="refused" alert={@alert}/>
        <button type="button" on.click={on.close()}>"Cancel"</button>
        <button class="primary">
          if original is none { "Add" } else { "Save" }
        </button>
      </footer>
    </form>
  </Dialog>
}

// The item, with a switch at each corner that can be spiked.
view Picture(item: Item, index: Int, on.toggle: Int) {
  live corners = item.shape.outline()
  live reach = max(@corners[0].x.abs(), @corners[0].y.abs())

  <div class="picture" role="group" aria-label="Spiked corners">
    <svg viewBox="{-@reach} {-@reach} {2 * @reach} {2 * @reach}" aria-hidden="true">
      <ItemArt item={item} index={index}/>
    </svg>
    for place in item.shape.kind().outward_corners {
      corner = @corners[place]

      // Each switch reaches outward from its corner, so that a thin plank's don't overlap.
      <button
        type="button"
        class="plain switch"
        class.left={corner.x < 0 and place != 1}
        class.top={place < 2 or (place == 3 and item.shape.kind() == :ell)}
        style.left="{50.0 + 50.0 * F64(corner.x) / F64(@reach)}%"
        style.top="{50.0 + 50.0 * F64(corner.y) / F64(@reach)}%"
        aria-label="Spike the {corner_name(item.shape.kind(), place)}"
        aria-pressed={item.sharp_corners.has(place)}
        data-allow-double-press=""
        on.click={on.toggle(place)}
      >
        <svg viewBox="-44 -44 88 88" aria-hidden="true">
          if item.sharp_corners.has(place) { <Spike is_bare={true}/> } else { <circle r="22"/> }
        </svg>
      </button>
    }
  </div>
  <small class="muted">
    if item.shape is :drum(_) { "A drum has no corners." } else { "Press a corner to spike it." }
  </small>
}

table corner_name(kind: Kind, place: Int) -> Str {
  _    | 0      => "top left"
  _    | 1      => "top right"
  :ell | 3      => "top of the toe"
  _    | 2 or 4 => "bottom right"
  _    | _      => "bottom left"
}

fn typed_sizes(shape: Shape) -> List<Text> {
  match shape {
    :drum(diameter) => ["{diameter}"]
    :plank(width, depth) | :crate(width, depth) => ["{width}", "{depth}"]
    :ell(width, depth, arm) => ["{width}", "{depth}", "{arm}"]
  }
}

// It's none unless the sizes are whole inches that are allowed.
fn read_shape(kind: Kind, typed: [Text]) -> Shape? {
  var sizes = List<Int>()
  for text in typed { sizes.push(try text.trim().to_int()) }
  shape: Shape = match kind {
    :drum => :drum(sizes[0])
    :plank => :plank(sizes[0], sizes[1])
    :crate => :crate(sizes[0], sizes[1])
    :ell => :ell(sizes[0], sizes[1], sizes[2])
  }

  if item_rules.is_stock_size(shape) { shape } else { none }
}
