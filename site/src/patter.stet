// What the porter says, and his count of the wobbles that he has saved.
import ./basket { Load }
import ./errand { Outcome }
import ./joints { Joint }
import ./places
import ./yard { Yard }

// A wobble begins when the weight swings this many meters, and ends once it has been nearly still
// for a moment.
const wobbling_swing = 0.036
const still_swing = 0.014
const settling_seconds = 0.5

const speaking_seconds = 2.2

const gasp = "I'm out of breath!"

const cries: List<Text> = ["Whoa!", "Steady, steady…", "No no no no!", "Come back here!", "Hup!"]

const boasts: List<Text> = [
  "Ha! Not a crumb.",
  "Is that all you have?",
  "I meant to do that.",
  "Look, no hands.",
  "My aunt prods harder.",
  "Thirty years of practice.",
  "Don't you have work to do?",
]

table lament(load: Load) -> Str {
  :bread    => "That was fresh today…"
  :melons   => "Not the melons!"
  :feathers => "It's only feathers."
}

fn verdict(last: Outcome, is_best: Bool) -> Str {
  match last.ending {
    :delivered if is_best => "My best day yet!"
    :delivered if last.errand.sold.size < last.errand.cargo.size => "Well, I sold some."
    :delivered => "Sold, every one!"
    :spilled => "Nothing left to sell…"
    :too_late => "The cart has gone!"
    :called_off => "Called off? Fine."
  }
}

// What he saw a tick ago, by which he can tell what's new.
data Seen { provocations: Int = 0, is_windy: Bool = false, in_hand: Size? = none }

fn Seen.new(scene: Yard) -> Seen {
  Seen { provocations: scene.provocations, is_windy: scene.wind() != 0.0, in_hand: scene.hand?.id }
}

pub type Patter {
  pub readonly saves: Int = 0,
  words: Text = "Go on. Give it a prod.",
  seconds_left: F64 = 8.0,
  // Whether these words are about an errand's end, which nothing but a gasp cuts short.
  is_verdict: Bool = false,
  // What he makes of the last errand, until he has the breath to say so.
  unspoken_verdict: Text? = none,
  // The serials of the baskets that he's answerable for, which were stacked and not lifted off.
  entrusted: Set<Int> = Set(),
  is_wobbling: Bool = false,
  // Whether he has spilled anything in this wobble, and whether he has since he was last provoked.
  has_spilled: Bool = false,
  is_disgraced: Bool = false,
  seen: Seen = Seen {},
  // What he has spilled, until he has the breath to say so.
  unlamented: Load? = none,
  still_seconds: F64 = 0.0,
}
  // From a spill until he's next provoked, he has no saves.
  claim if @is_disgraced { @saves == 0 }
  claim every method except [follow, mind_baskets, spill] { @saves >= old @saves }

pub fn Patter.new() -> Patter { Patter {} }

pub fn Patter.after_clearing() -> Patter {
  Patter { words: "Load me up, then.", seconds_left: speaking_seconds }
}

pub fn Patter.line(self) -> Text? {
  if @seconds_left > 0.0 { @words } else { none }
}

// Nothing interrupts a gasp, or the spill that follows would often hide it before it was read.
fn Patter.say(edit self, words: Str) {
  if @line() == gasp or @is_giving_verdict() and words != gasp { return }
  (@words, @seconds_left, @is_verdict) = (Text(words), speaking_seconds, false)
}

fn Patter.is_giving_verdict(self) -> Bool { @is_verdict and @seconds_left > 0.0 }

pub fn Patter.remark_on(edit self, last: Outcome, is_best: Bool) {
  @unspoken_verdict = Text(verdict(last, is_best))
  @catch_up()
}

// Says what he has had to hold back. A verdict stands in for any lament.
fn Patter.catch_up(edit self) {
  if @line() == gasp { return }
  if @unspoken_verdict.take() is some(words) {
    (@words, @seconds_left, @is_verdict, @unlamented) = (words, speaking_seconds, true, none)
  } else if not @is_giving_verdict() and @unlamented.take() is some(load) {
    @say(lament(load))
  }
}

// This has to be called after every tick, since a basket may be on his tower for only one.
pub fn Patter.follow(edit self, scene: Yard, weakest: Joint?, seconds: F64) {
  claim every id, one in scene.baskets {
    @entrusted.has(one.serial) == stays_his((old self).answers_for(scene, id), scene, id)
  }

  // A spill ends his run of saves and earns none, and nothing else costs him one.
  spec spills = any id, place in scene.places() {
    place == :grounded and (old self).answers_for(scene, id)
  }

  claim if spills { @saves == 0 and @is_disgraced } else { @saves >= old @saves }
  claim @is_disgraced == (spills or old @is_disgraced and not (old self).is_provoked(scene))
  claim @seen == Seen(scene)

  @seconds_left -= seconds
  if scene.porter.is_out_of_breath() { @say(gasp) }
  @mind_meddling(scene)
  @mind_baskets(scene)
  @catch_up()

  swing = (weakest?.swing() else 0.0).abs()
  is_still = swing < still_swing and not @has_any_adrift(scene)
  @still_seconds = if is_still { @still_seconds + seconds } else { 0.0 }
  if swing > wobbling_swing and not @is_wobbling {
    @is_wobbling = true
    @say(if scene.is_porter_frozen { "I can't move!" } else { cries[@saves.floor_mod(cries.size)] })
  } else if @still_seconds > settling_seconds {
    @settle(weakest is not none and not scene.is_porter_frozen)
  }
}

// The basket was his a tick ago, and isn't in a pile that has just been picked up.
spec fn Patter.answers_for(self, scene: Yard, id: Int) -> Bool {
  is_picked_up = scene.hand is some(hold)
    and @seen.in_hand != hold.id
    and places.bears_on(basket.footings_of(scene.baskets), id, hold.id)
  @entrusted.has(scene.baskets[id].serial) and not is_picked_up
}

// A wobble isn't over while anything is falling, or one of his own rides on the person's finger.
fn Patter.has_any_adrift(self, scene: Yard) -> Bool {
  scene.count(:falling) > 0 or @entrusted.size > scene.count(:stacked)
}

fn Patter.mind_meddling(edit self, scene: Yard) {
  claim every id, one in scene.baskets {
    @entrusted.has(one.serial) == (old self).answers_for(scene, id)
  }

  claim @saves == old @saves and @seen == Seen(scene)
  claim @is_disgraced == (old @is_disgraced and not (old self).is_provoked(scene))

  if @is_provoked(scene) { @is_disgraced = false }

  // He's let off just the pile that's picked up. A basket that falls onto it later is still his.
  if scene.hand is some(hold) and @seen.in_hand != hold.id {
    pile = joints.resting_on(scene.baskets, hold.id)
    @entrusted.retain(serial => not pile.any(id => scene.baskets[id].serial == serial))
  }

  @seen = Seen(scene)
}

// Whether the person has just prodded, loaded, picked up or restacked, or a gust has just started.
fn Patter.is_provoked(self, scene: Yard) -> Bool {
  scene.provocations != @seen.provocations or scene.wind() != 0.0 and not @seen.is_windy
}

fn Patter.mind_baskets(edit self, scene: Yard) {
  claim every id, one in scene.baskets {
    @entrusted.has(one.serial) == stays_his((old @entrusted).has(one.serial), scene, id)
  }

  claim @seen == old @seen
  claim if (old self).has_dropped(scene, scene.baskets.size) {
    @is_disgraced
  } else {
    (@saves, @is_disgraced) == old (@saves, @is_disgraced)
  }

  for id, place in scene.places() {
    invariant every at, one in scene.baskets {
      @entrusted.has(one.serial)
        == if at < id {
          stays_his((old @entrusted).has(one.serial), scene, at)
        } else {
          (old @entrusted).has(one.serial)
        }
    }

    invariant if (old self).has_dropped(scene, id) {
      @is_disgraced
    } else {
      (@saves, @is_disgraced) == old (@saves, @is_disgraced)
    }

    serial = scene.baskets[id].serial
    if place == :stacked and not @entrusted.has(serial) {
      @entrusted.add(serial)
      if scene.count(:stacked) == yard.most_baskets { @say("Eleven baskets high!") }
    }

    if place == :grounded and @entrusted.has(serial) { @spill(scene.baskets[id].load) }
    if place == :grounded or scene.hoist.slung == id { @entrusted.swap_remove(serial) }
  }
}

// A basket is his from when it's stacked, until it's grounded or the rope takes it.
spec fn stays_his(was_his: Bool, scene: Yard, id: Int) -> Bool {
  place = scene.places()[id]
  (was_his or place == :stacked) and place != :grounded and scene.hoist.slung != id
}

// One of the first `count` baskets is his, and is on the ground.
spec fn Patter.has_dropped(self, scene: Yard, count: Int) -> Bool {
  any id in 0..count {
    scene.places()[id] == :grounded and @entrusted.has(scene.baskets[id].serial)
  }
}

// Of the baskets that come down together, he laments only the first.
fn Patter.spill(edit self, load: Load) {
  if not (@has_spilled and @is_disgraced) { @unlamented = load }
  (@saves, @is_wobbling, @has_spilled, @is_disgraced) = (0, true, true, true)
}

fn Patter.settle(edit self, deserves_credit: Bool) {
  if @is_wobbling and not @has_spilled and not @is_disgraced and deserves_credit {
    @say(boasts[@saves.floor_mod(boasts.size)])
    @saves += 1
  }

  (@is_wobbling, @has_spilled) = (false, false)
}
