// The porter's run of saves, which a wobble that he saves adds to, and a spill ends.
import ./basket { Load }
import ./joints { Joint }
import ./places
import ./yard { Yard }

// A wobble begins when the weight swings this many meters, and ends once it has been nearly still
// for a moment.
const wobbling_swing = 0.036
const still_swing = 0.014
const settling_seconds = 0.5

// A wobble is spoiled once he spills in it. It then earns no save, even if he's provoked again
// before it's over.
type Wobble = steady | unspoiled | spoiled

// A wobble's start, or its end in a save. Each has the number of saves that came before it.
pub type Turn = wobbled(Int) | saved(Int)

// What happened to him in one tick. Of the baskets that come down together, only the first is news.
pub data News { has_gained_basket: Bool = false, spilled: Load? = none, turn: Turn? = none }

// What he saw a tick ago, by which he can tell what's new.
data Seen { provocations: Int = 0, is_windy: Bool = false, in_hand: Size? = none }

fn Seen.new(scene: Yard) -> Seen {
  Seen { provocations: scene.provocations, is_windy: scene.wind() != 0.0, in_hand: scene.hand?.id }
}

pub type Saves {
  pub readonly count: Int = 0,
  // The serials of the baskets that he's answerable for, which were stacked and not lifted off.
  entrusted: Set<Int> = Set(),
  wobble: Wobble = :steady,
  still_seconds: F64 = 0.0,
  // Whether he has spilled since he was last provoked. This outlasts the wobble that it spoiled, so
  // that he earns nothing from any that follow by themselves.
  is_disgraced: Bool = false,
  seen: Seen = Seen {},
}
  // From a spill until he's next provoked, he has no saves.
  claim if @is_disgraced { @count == 0 }
  claim every method except [follow, mind_baskets, spill] { @count >= old @count }

pub fn Saves.new() -> Saves { Saves {} }

// This has to be called after every tick, since a basket may be on his tower for only one.
pub fn Saves.follow(edit self, scene: Yard, weakest: Joint?, seconds: F64) -> News {
  claim every id, one in scene.baskets {
    @entrusted.has(one.serial) == stays_his((old self).answers_for(scene, id), scene, id)
  }

  // A spill ends his run of saves and earns none, and nothing else costs him one.
  spec spills = any id, place in scene.places() {
    place == :grounded and (old self).answers_for(scene, id)
  }

  claim if spills { @count == 0 and @is_disgraced } else { @count >= old @count }
  claim @is_disgraced == (spills or old @is_disgraced and not (old self).is_provoked(scene))
  claim @seen == Seen(scene)

  @mind_meddling(scene)
  var news = @mind_baskets(scene)
  news.turn = @mind_wobble(scene, weakest, seconds)
  news
}

// The basket was his a tick ago, and isn't in a pile that has just been picked up.
spec fn Saves.answers_for(self, scene: Yard, id: Int) -> Bool {
  is_picked_up = scene.hand is some(hold)
    and @seen.in_hand != hold.id
    and places.bears_on(basket.footings_of(scene.baskets), id, hold.id)
  @entrusted.has(scene.baskets[id].serial) and not is_picked_up
}

fn Saves.mind_meddling(edit self, scene: Yard) {
  claim every id, one in scene.baskets {
    @entrusted.has(one.serial) == (old self).answers_for(scene, id)
  }

  claim @count == old @count and @seen == Seen(scene)
  claim @is_disgraced == (old @is_disgraced and not (old self).is_provoked(scene))

  if @is_provoked(scene) { @is_disgraced = false }

  // He's let off just the pile that's picked up. A basket that falls onto it later is still his.
  if scene.hand is some(hold) and @seen.in_hand != hold.id {
    pile = joints.resting_on(scene.baskets, hold.id)
    @entrusted.retain(serial => not pile.any(id => scene.baskets[id].serial == serial))
  }

  @seen = Seen(scene)
}

// Whether the person has just prodded, loaded, picked up or restacked, or a gust has just started.
fn Saves.is_provoked(self, scene: Yard) -> Bool {
  scene.provocations != @seen.provocations or scene.wind() != 0.0 and not @seen.is_windy
}

fn Saves.mind_baskets(edit self, scene: Yard) -> News {
  claim every id, one in scene.baskets {
    @entrusted.has(one.serial) == stays_his((old @entrusted).has(one.serial), scene, id)
  }

  claim @seen == old @seen
  claim if (old self).has_dropped(scene, scene.baskets.size) {
    @is_disgraced
  } else {
    (@count, @is_disgraced) == old (@count, @is_disgraced)
  }

  var news = News {}
  for id, place in scene.places() {
    invariant every at, one in scene.baskets {
      @entrusted.has(one.serial)
        == if at < id {
          stays_his((old @entrusted).has(one.serial), scene, at)
        } else {
          (old @entrusted).has(one.serial)
        }
    }

    invariant if (old self).has_dropped(scene, id) {
      @is_disgraced
    } else {
      (@count, @is_disgraced) == old (@count, @is_disgraced)
    }

    serial = scene.baskets[id].serial
    if place == :stacked and not @entrusted.has(serial) {
      @entrusted.add(serial)
      news.has_gained_basket = true
    }

    if place == :grounded and @entrusted.has(serial) {
      if not @is_mid_spill() { news.spilled = scene.baskets[id].load }
      @spill()
    }

    if place == :grounded or scene.hoist.slung == id { @entrusted.swap_remove(serial) }
  }

  news
}

// A basket is his from when it's stacked, until it's grounded or the rope takes it.
spec fn stays_his(was_his: Bool, scene: Yard, id: Int) -> Bool {
  place = scene.places()[id]
  (was_his or place == :stacked) and place != :grounded and scene.hoist.slung != id
}

// One of the first `count` baskets is his, and is on the ground.
spec fn Saves.has_dropped(self, scene: Yard, count: Int) -> Bool {
  any id in 0..count {
    scene.places()[id] == :grounded and @entrusted.has(scene.baskets[id].serial)
  }
}

fn Saves.spill(edit self) { (@count, @wobble, @is_disgraced) = (0, :spoiled, true) }

// He has spilled in this wobble, and nothing has been done to him since.
fn Saves.is_mid_spill(self) -> Bool { @wobble == :spoiled and @is_disgraced }

fn Saves.mind_wobble(edit self, scene: Yard, weakest: Joint?, seconds: F64) -> Turn? {
  swing = (weakest?.swing() else 0.0).abs()
  is_still = swing < still_swing and not @has_any_adrift(scene)
  @still_seconds = if is_still { @still_seconds + seconds } else { 0.0 }
  if swing > wobbling_swing and @wobble == :steady {
    @wobble = :unspoiled
    :wobbled(@count)
  } else if @still_seconds > settling_seconds {
    @settle(weakest is not none and not scene.is_porter_frozen)
  } else {
    none
  }
}

// A wobble isn't over while anything is falling, or one of his own rides on the person's finger.
fn Saves.has_any_adrift(self, scene: Yard) -> Bool {
  scene.count(:falling) > 0 or @entrusted.size > scene.count(:stacked)
}

fn Saves.settle(edit self, deserves_credit: Bool) -> Turn? {
  is_save = @wobble == :unspoiled and not @is_disgraced and deserves_credit
  @wobble = :steady
  if not is_save { return none }
  @count += 1
  :saved(@count - 1)
}
