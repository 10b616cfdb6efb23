import icons { Icon }
import router
import widgets/dialog { ConfirmDialog }
import widgets/shortcuts
import widgets/toasts { ToastList }
import widgets/tooltips { Tooltips }
import ./commands
import ./game
import ./help { Help }
import ./links { Copier, SystemClipboard }
import ./loading_dock { LoadingDock }
import ./packing_list { PackingList }
import ./saves
import ./shipping_label { ShippingLabel }
import ./sounds { SoundSwitch, Speaker, WebAudio }
import ./stage { Stage }
import ./tape { Tape }
import ./toolbar { Toolbar }

with Speaker = WebAudio {}
with Copier = SystemClipboard {}

// No order is deleted without asking.
claim before saves.delete(_) { dialog.confirm returned true }

view Page() {
  var keys = shortcuts.Listener()
  var shows_dock = false
  var shows_help = false

  task follow_links {
    restart on router.fragment()

    if links.follow() { (@shows_dock, @shows_help) = (false, false) }
  }

  <main
    class="dark"
    on.pointerdown={game.forget_refusal()}
    on.keydown={
      game.forget_refusal()
      if @keys.press(event, commands.available) is some(id) { commands.run(id) }
    }
  >
    <header>
      <h1><small>"The last of "</small>"the wrap"</h1>
      <button on.click={@shows_dock = true}>"Orders"</button>
      <SoundSwitch/>
      <button
        class="icon"
        aria-label="How to play"
        data-tip="How to play"
        on.click={@shows_help = true}
      >
        <Icon name={icons.circle_question_mark}/>
      </button>
    </header>
    <div class="floor">
      <Tape order={game.order} spare={game.report.spare}/>
      <div class="bay">
        <Stage/>
        if game.phase == :wrapped {
          <ShippingLabel order={game.order} spare={game.report.spare}/>
        }
      </div>
      <Toolbar/>
    </div>
    <PackingList on.clock_out={@shows_dock = true}/>
    if @shows_dock { <LoadingDock on.close={@shows_dock = false}/> }
    if @shows_help { <Help on.close={@shows_help = false}/> }
    <ConfirmDialog/>
    <ToastList/>
    <Tooltips/>
  </main>
}
