// The buttons by the pallet.
import icons { Icon }
import ./commands { Action }
import ./game

pub view Toolbar(on.start_afresh, on.write_item: Int) {
  <div class="tools" role="group" aria-label="Tools">
    <Tool label="Turn left" chosen={:turn(-1)}><Icon name={icons.rotate_ccw}/></Tool>
    <Tool label="Turn right" chosen={:turn(1)}><Icon name={icons.rotate_cw}/></Tool>
    <Tool label="Undo" chosen={:undo}><Icon name={icons.undo_2}/></Tool>
    <Tool label="Redo" chosen={:redo}><Icon name={icons.redo_2}/></Tool>
    if game.order is none {
      <button class="ghost" on.click={on.start_afresh()}>
        <Icon name={icons.forklift}/>"Start afresh"
      </button>
      <button class="ghost" on.click={on.write_item(game.load.pieces.size)}>
        <Icon name={icons.plus}/>"Add item"
      </button>
      <button
        class="ghost"
        disabled={game.selected is none}
        on.click={if game.selected is some(index) { on.write_item(index) }}
      >
        <Icon name={icons.pencil}/>
        "Change"
      </button>
    } else {
      <Tool label="Start over" chosen={:start_over}><Icon name={icons.forklift}/></Tool>
      <Tool label="Hint" chosen={:hint}><Icon name={icons.lightbulb}/></Tool>
      <Tool label="Rub out" chosen={:rub_out}><Icon name={icons.eraser}/></Tool>
    }
  </div>
}

view Tool(label: Str, chosen: Action, children: view()) {
  <button class="ghost" disabled={not commands.can_run(chosen)} on.click={commands.run(chosen)}>
    children()
    {label}
  </button>
}
