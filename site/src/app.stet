import icons { Icon }
import router
import widgets/dialog { ConfirmDialog }
import widgets/shortcuts
import widgets/toasts { ToastList }
import widgets/tooltips { Tooltips }
import ./bench_list { BenchList }
import ./commands
import ./fresh_start { FreshStart }
import ./game
import ./help { Help }
import ./item_form { ItemForm }
import ./items { Item }
import ./links { Copier, SystemClipboard }
import ./loading_dock { LoadingDock }
import ./packing_list { PackingList }
import ./save_warning { SaveWarning }
import ./shipping_label { ShippingLabel }
import ./sounds { SoundSwitch, Speaker, WebAudio }
import ./stage { Stage }
import ./tape { BenchTape, Tape }
import ./toolbar { Toolbar }

with Speaker = WebAudio {}
with Copier = SystemClipboard {}

type Popup = dock | help | fresh_start | item_form(original: Item?, index: Int)

view Page() {
  var keys = shortcuts.Listener()
  var popup: Popup? = none

  // An index that's just past the list's end is for a new item.
  fn write_item(index: Int) {
    @popup = :item_form(game.load.pieces.get(index)?.item, index)
  }

  task follow_links {
    restart on router.fragment()

    if links.follow() { @popup = none }
  }

  <main
    class="dark"
    on.pointerdown={game.forget_refused_turn()}
    on.keydown={
      game.forget_refused_turn()
      if @keys.press(event, commands.available) is some(id) { commands.run(id) }
    }
  >
    <header id="sign">
      <h1><small>"The last of "</small>"the wrap"</h1>
      <button on.click={@popup = :dock}>"Orders"</button>
      <SoundSwitch/>
      <button
        class="icon"
        aria-label="How to play"
        data-tip="How to play"
        on.click={@popup = :help}
      >
        <Icon name={icons.circle_question_mark}/>
      </button>
    </header>
    <div class="floor">
      if game.order is some(order) {
        <Tape order={order} spare={game.report.spare}/>
      } else {
        <BenchTape needed={game.report.needed()}/>
      }
      <div class="bay">
        <Stage/>
        if game.phase == :wrapped and game.order is some(order) {
          <ShippingLabel order={order} spare={game.report.spare}/>
        }
      </div>
      <Toolbar on.start_afresh={@popup = :fresh_start} on.write_item={write_item(value)}/>
    </div>
    if game.order is some(order) {
      <PackingList order={order} on.clock_out={@popup = :dock}/>
    } else {
      <BenchList on.start_afresh={@popup = :fresh_start} on.write_item={write_item(value)}/>
    }
    if @popup is some(popup) {
      match popup {
        :dock => <LoadingDock on.close={@popup = none}/>
        :help => <Help on.close={@popup = none}/>
        :item_form(original, index) => {
          <ItemForm original={original} index={index} on.close={@popup = none}/>
        }
        :fresh_start => <FreshStart on.close={@popup = none}/>
      }
    }
    <ConfirmDialog/>
    <SaveWarning/>
    <ToastList/>
    <Tooltips/>
  </main>
}
