// Eleven Baskets High: a porter who keeps a tower of loose baskets on his head.
import widgets/shortcuts
import widgets/tooltips { Tooltips }
import ./commands
import ./controls { Dock }
import ./errand_view { ErrandCard }
import ./heading { Heading }
import ./markers { Markers }
import ./play
import ./readouts { Panel, Speech }
import ./stage { Stage }

var keys = shortcuts.Listener()

view Page() {
  <main
    on.keydown={if @keys.press(event, commands.all) is some(deed) { commands.run(deed) }}
    on.pointerup={play.pointer_up(event)}
    on.pointercancel={play.pointer_cancel(event)}
  >
    <Stage/>
    <Markers/>
    <Speech/>
    <Heading/>
    <Panel/>
    <div class="console"><ErrandCard/><Dock/></div>
    <Tooltips/>
  </main>
}
