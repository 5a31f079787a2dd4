// Eleven Baskets High: a porter who keeps a tower of loose baskets on his head.
import ./controls { Dock }
import ./play
import ./readouts { Panel, Speech }
import ./stage { Stage }

view Page() {
  <main on.pointerup={play.pointer_up(event)} on.pointercancel={play.cancel_press()}>
    <Stage/>
    <header><h1>"Eleven Baskets High"</h1></header>
    <Speech/>
    <Panel/>
    <Dock/>
  </main>
}
