// The title, the switches under it, and the help.
import icons { Icon }
import widgets/dialog { Dialog }
import widgets/shortcuts
import ./commands
import ./play
import ./sound

pub view Heading() {
  var shows_help = false

  <header>
    <h1>"Eleven Baskets High"</h1>
    <p>"Tap a basket to prod it, or drag one to carry it. Only friction holds them up there."</p>
    <div class="switches">
      <Switch label="Slow motion" is_on={play.is_slow} on.flip={play.toggle_slow_motion()}>
        <Icon name={icons.snail}/>
      </Switch>
      <Switch
        label="Freeze the porter"
        is_on={play.scene.is_porter_frozen}
        on.flip={play.toggle_freeze()}
      >
        <Icon name={icons.snowflake}/>
      </Switch>
      <Switch label="Sound" is_on={sound.is_on} on.flip={sound.toggle()}>
        <Icon name={if sound.is_on { icons.volume_2 } else { icons.volume_x }}/>
      </Switch>
      <button class="icon" aria-label="Help" data-tip="Help" on.click={@shows_help = true}>
        "?"
      </button>
    </div>
  </header>
  if @shows_help { <Help on.close={@shows_help = false}/> }
}

view Switch(label: Str, is_on: Bool, on.flip, children: view()) {
  <button
    class="icon"
    aria-label={label}
    data-tip={label}
    aria-pressed={is_on}
    on.click={on.flip()}
  >
    children()
  </button>
}

view Help(on.close) {
  <Dialog class="help" aria-label="How it works" on.close={on.close()}>
    <h2 tabindex="-1" autofocus>"How it works"</h2>
    <p>
      <strong>"Prod. "</strong>
      "Tap one side of a basket, or press in the air and drag your finger into the tower."
    </p>
    <p>
      <strong>"Load. "</strong>
      "Press bread, melons or feathers, and a rope drops a basket on top. "
      "To place one yourself, drag it from its button, the tower or the ground. "
      "Or press C to pick up the one that you're aiming at, and carry it with the arrow keys."
    </p>
    <p>
      <strong>"Watch. "</strong>
      "The dashed line is the joint that's nearest to tipping, which is the one that the porter answers. "
      "The dot is the center of all the weight above it, and the arrow is where that's heading."
    </p>
    <p>
      <strong>"Send. "</strong>
      "Choose the weather and press Send, once every basket has landed. "
      "He has 60 seconds to reach a cart 10 m away. Three gusts blow, and leaves warn of each. "
      "You can prod meanwhile, but you can't load, carry or Restack. Clear calls it off."
    </p>
    <p>
      <strong>"Sell. "</strong>
      "At the cart, melons earn 1 coin, bread 2 and feathers 3, and spilled baskets earn nothing. "
      "Nor do any that he didn't set off with. "
      "Try to beat your best in each weather. Markers at the window's edges point to the cart "
      "and to spilled baskets while they're out of view."
    </p>
    <p>
      <strong>"Repeat. "</strong>
      "After an errand, press Same again, or A, and the rope loads the tower that he set off with. "
      "His head has to be bare, and every basket has to have landed. "
      "If any are in the way, or piled high near him, press Clear first: the tower is remembered until the next Send."
    </p>
    <shortcuts.Sheet commands={commands.all}/>
    <footer><button class="primary" on.click={on.close()}>"Close"</button></footer>
  </Dialog>
}
