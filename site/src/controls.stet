// The buttons along the bottom of the window.
import icons { Icon }
import ./basket { Load }
import ./basket_view { Wicker }
import ./finger { Strength }
import ./play

pub view Dock() {
  <div class="dock">
    <div class="loads" role="group" aria-label="Load a basket">
      for load in Load.all { <LoadButton load={load}/> }
    </div>
    <Prodding/>
    <div class="tidying">
      <button
        class.primary={play.can_restack}
        disabled={not play.can_restack}
        on.click={play.restack()}
      >
        <Icon name={icons.layers}/>"Restack"
      </button>
      <button
        disabled={play.scene.baskets.is_empty() and play.scene.hoist.orders.is_empty()}
        on.click={play.clear()}
      >
        <Icon name={icons.eraser}/>"Clear"
      </button>
    </div>
  </div>
}

// The button stays enabled while the last basket is dragged from it, so that it hears the drop.
view LoadButton(load: Load) {
  <button
    class="load {load.name}"
    aria-label="Add {load.name}"
    aria-describedby="price-{load.name}"
    disabled={play.scene.is_on_errand() or play.scene.room() == 0 and play.press?.offer != load}
    on.pointerdown={play.pointer_down(event, offer: load)}
    on.pointermove={play.pointer_move(event)}
    on.click={play.click_load(load, event)}
  >
    <svg viewBox="-34 -25 68 40" aria-hidden="true"><Wicker load={load}/></svg>
    <span>"{load.label} " <small>"{load.kilos} kg"</small></span>
    <small class="price" id="price-{load.name}">{Int(load.price).with_noun("coin", "coins")}</small>
  </button>
}

view Prodding() {
  <div class="prodding" role="group" aria-label="Prod the tower">
    <button
      class="icon"
      aria-label="Prod to the left"
      disabled={play.aimed_at is none}
      on.click={play.prod(:left)}
    >
      <Icon name={icons.arrow_left}/>
    </button>
    <div class="segmented">
      for choice in Strength.all {
        <button aria-pressed={choice == play.strength} on.click={play.choose_strength(choice)}>
          {choice.label}
        </button>
      }
    </div>
    <button
      class="icon"
      aria-label="Prod to the right"
      disabled={play.aimed_at is none}
      on.click={play.prod(:right)}
    >
      <Icon name={icons.arrow_right}/>
    </button>
  </div>
}
