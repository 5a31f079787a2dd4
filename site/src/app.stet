// Eleven Baskets High: a porter who keeps a tower of loose baskets on his head.
import ./controls { Dock }
import ./stage { Stage }

view Page() {
  <main>
    <Stage/>
    <header><h1>"Eleven Baskets High"</h1></header>
    <Dock/>
  </main>
}
