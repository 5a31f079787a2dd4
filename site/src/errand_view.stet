// The controls that send him off, and the news of how it's going.
import icons { Icon }
import ./errand { Outcome, Weather }
import ./play
import ./records

pub view ErrandCard() {
  <section class="errand" aria-label="Errand">
    <div class="setting-off">
      <div class="segmented" role="group" aria-label="Weather">
        for choice in Weather.all {
          <button
            aria-pressed={choice == play.weather}
            disabled={play.scene.is_on_errand()}
            on.click={play.choose_weather(choice)}
          >
            <span>"{choice.label} "</span>
            <small class="best">"Best {records.best.of(choice)}"</small>
          </button>
        }
      </div>
      <button class="primary" disabled={not play.scene.can_send()} on.click={play.send()}>
        <Icon name={icons.wind}/>"Send"
      </button>
      <button class="again" disabled={not play.scene.can_load_again()} on.click={play.load_again()}>
        "Same again"
      </button>
    </div>
    <div class="news">
      if play.scene.errand is some(trip) and not trip.has_arrived {
        <span role="timer">"{trip.seconds_left()} s left "</span>
      }
      <span role="status">
        if play.scene.errand is some(trip) {
          if trip.has_arrived {
            <span>
              if trip.is_near_cart(play.scene.porter) {
                "Selling "
              } else {
                "Waiting for him to come back "
              }
            </span>
          }
          <Coins count={trip.coins()}/>
        } else if play.scene.outcome is some(last) {
          <Report last={last}/>
        } else {
          <span>"Send him to sell his tower at the cart."</span>
        }
      </span>
    </div>
  </section>
  if play.scene.outcome is not none and records.is_beaten { <Confetti/> }
}

// It falls once, as it appears.
view Confetti() {
  <div class="confetti" aria-hidden="true">
    for piece in 0..36 {
      <span style.left="{piece * 37 % 100}%" style.animation-delay="{piece * 53 % 900}ms"></span>
    }
  </div>
}

view Report(last: Outcome) {
  <span>"{last.ending.label}: {last.errand.sold.size} of {last.errand.cargo.size} sold "</span>
  <Coins count={last.errand.coins()}/>
  if records.is_beaten {
    <strong class="new-best">
      if records.is_unsaved { " Best, unsaved" } else { " New best!" }
    </strong>
  }
}

view Coins(count: Int) {
  <strong class="coins">{count.with_noun("coin", "coins")}</strong>
}
