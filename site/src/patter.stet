// What the porter says, and his count of the wobbles that he has saved.
import ./basket { Load }
import ./errand { Outcome }
import ./joints { Joint }
import ./yard { Yard }

// A wobble begins when the weight swings this many meters, and ends once it has been nearly still
// for a moment.
const wobbling_swing = 0.036
const still_swing = 0.014
const settling_seconds = 0.5

const speaking_seconds = 2.2

const gasp = "I'm out of breath!"

const cries: List<Text> = ["Whoa!", "Steady, steady…", "No no no no!", "Come back here!", "Hup!"]

const boasts: List<Text> = [
  "Ha! Not a crumb.",
  "Is that all you have?",
  "I meant to do that.",
  "Look, no hands.",
  "My aunt prods harder.",
  "Thirty years of practice.",
  "Don't you have work to do?",
]

table lament(load: Load) -> Str {
  :bread    => "That was fresh today…"
  :melons   => "Not the melons!"
  :feathers => "It's only feathers."
}

fn verdict(last: Outcome, is_best: Bool) -> Str {
  match last.ending {
    :delivered if is_best => "My best day yet!"
    :delivered if last.errand.sold.size < last.errand.cargo.size => "Well, I sold some."
    :delivered => "Sold, every one!"
    :spilled => "Nothing left to sell…"
    :too_late => "The cart has gone!"
    :called_off => "Called off? Fine."
  }
}

// What he saw a tick ago, by which he can tell what's new.
data Seen { provocations: Int = 0, is_windy: Bool = false, in_hand: Size? = none }

pub type Patter {
  pub readonly saves: Int = 0,
  words: Text = "Go on. Give it a prod.",
  seconds_left: F64 = 8.0,
  // Whether these words are about an errand's end, which nothing but a gasp cuts short.
  is_verdict: Bool = false,
  // What he makes of the last errand, until he has the breath to say so.
  unspoken_verdict: Text? = none,
  // The baskets that he's answerable for: they've been stacked, and nobody has lifted them off.
  entrusted: Set<Int> = Set(),
  is_wobbling: Bool = false,
  // Whether he has spilled anything in this wobble, and whether he has since he was last provoked.
  has_spilled: Bool = false,
  is_disgraced: Bool = false,
  seen: Seen = Seen {},
  // What he has spilled, until he has the breath to say so.
  unlamented: Load? = none,
  still_seconds: F64 = 0.0,
}

pub fn Patter.new() -> Patter { Patter {} }

pub fn Patter.after_clearing() -> Patter {
  Patter { words: "Load me up, then.", seconds_left: speaking_seconds }
}

pub fn Patter.line(self) -> Text? {
  if @seconds_left > 0.0 { @words } else { none }
}

// Nothing interrupts a gasp, or the spill that follows would often hide it before it was read.
fn Patter.say(edit self, words: Str) {
  if @line() == gasp or @is_giving_verdict() and words != gasp { return }
  (@words, @seconds_left, @is_verdict) = (Text(words), speaking_seconds, false)
}

fn Patter.is_giving_verdict(self) -> Bool { @is_verdict and @seconds_left > 0.0 }

pub fn Patter.remark_on(edit self, last: Outcome, is_best: Bool) {
  @unspoken_verdict = Text(verdict(last, is_best))
  @catch_up()
}

// Says what he has had to hold back. A verdict stands in for any lament.
fn Patter.catch_up(edit self) {
  if @line() == gasp { return }
  if @unspoken_verdict.take() is some(words) {
    (@words, @seconds_left, @is_verdict, @unlamented) = (words, speaking_seconds, true, none)
  } else if not @is_giving_verdict() and @unlamented.take() is some(load) {
    @say(lament(load))
  }
}

// This has to be called after every tick, since a basket may be on his tower for only one.
pub fn Patter.follow(edit self, scene: Yard, weakest: Joint?, seconds: F64) {
  @seconds_left -= seconds
  if scene.porter.is_out_of_breath() { @say(gasp) }
  @mind_meddling(scene)
  @mind_baskets(scene)
  @catch_up()

  swing = (weakest?.swing() else 0.0).abs()
  is_still = swing < still_swing and not @has_any_adrift(scene)
  @still_seconds = if is_still { @still_seconds + seconds } else { 0.0 }
  if swing > wobbling_swing and not @is_wobbling {
    @is_wobbling = true
    @say(if scene.is_porter_frozen { "I can't move!" } else { cries[@saves.floor_mod(cries.size)] })
  } else if @still_seconds > settling_seconds {
    @settle(weakest is not none and not scene.is_porter_frozen)
  }
}

// A wobble isn't over while anything is falling, or one of his own rides on the person's finger.
fn Patter.has_any_adrift(self, scene: Yard) -> Bool {
  scene.count(:falling) > 0 or @entrusted.size > scene.count(:stacked)
}

fn Patter.mind_meddling(edit self, scene: Yard) {
  now = Seen {
    provocations: scene.provocations,
    is_windy: scene.wind() != 0.0,
    in_hand: scene.hand?.id,
  }

  if now.provocations != @seen.provocations or now.is_windy and not @seen.is_windy {
    @is_disgraced = false
  }

  // He's let off just the pile that's picked up. A basket that falls onto it later is still his.
  if now.in_hand is some(picked) and now.in_hand != @seen.in_hand {
    for id in joints.resting_on(scene.baskets, picked) { @entrusted.swap_remove(id) }
  }

  @seen = now
}

fn Patter.mind_baskets(edit self, scene: Yard) {
  for id, place in scene.places() {
    if place == :stacked and not @entrusted.has(id) {
      @entrusted.add(id)
      if scene.count(:stacked) == yard.most_baskets { @say("Eleven baskets high!") }
    }

    if place == :grounded and @entrusted.has(id) { @spill(scene.baskets[id].load) }
    if place == :grounded or scene.hoist.slung == id { @entrusted.swap_remove(id) }
  }
}

// Of the baskets that come down together, he laments only the first.
fn Patter.spill(edit self, load: Load) {
  if not (@has_spilled and @is_disgraced) { @unlamented = load }
  (@saves, @is_wobbling, @has_spilled, @is_disgraced) = (0, true, true, true)
}

// The ids of later baskets go down by one when this one is sold.
pub fn Patter.forget(edit self, sold: Size) {
  var kept = Set<Int>()
  for id in @entrusted {
    if id != sold {
      kept.add(if id > sold { id - 1 } else { id })
    }
  }

  @entrusted = kept
}

fn Patter.settle(edit self, deserves_credit: Bool) {
  if @is_wobbling and not @has_spilled and not @is_disgraced and deserves_credit {
    @say(boasts[@saves.floor_mod(boasts.size)])
    @saves += 1
  }

  (@is_wobbling, @has_spilled) = (false, false)
}
