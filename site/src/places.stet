// Where each basket is. A place is never stored. It's found by following what the basket rests on
// down to the bottom, so a basket can't be in two places, or in none.

pub table Place | label: Str {
  stacked       | "Stacked"
  held          | "Held"
  falling       | "Falling"
  grounded      | "Grounded"
}

// What takes a basket's weight. A basket's id is its position in the list of footings.
pub type Support = head | grip | ground | air | basket(Size)

// The level is 0 at the bottom of a pile, and counts up from there.
pub data Footing { on: Support, level: Size }

pub const in_grip = Footing { on: :grip, level: 0 }

// The basket that this one rests on. That has to be a lower one, so two baskets that are wedged
// together can't hold each other up.
fn beneath(footings: [Footing], id: Size) -> Size? {
  require id < footings.size

  :basket(other) = footings[id].on else return none
  if other < footings.size and footings[other].level < footings[id].level { other } else { none }
}

pub fn place_of(footings: [Footing], id: Size) -> Place {
  require id < footings.size
  decreases footings[id].level

  if beneath(footings, id) is some(other) { return place_of(footings, other) }
  match footings[id].on {
    :head => :stacked
    :grip => :held
    :ground => :grounded
    :air | :basket(_) => :falling
  }
}

// Whether the weight of `id` goes down through the base of `lower`, as its own does.
pub fn bears_on(footings: [Footing], id: Size, lower: Size) -> Bool {
  require id < footings.size
  decreases footings[id].level

  if id == lower { return true }
  other = beneath(footings, id) else return false
  bears_on(footings, other, lower)
}

pub fn all_places(footings: [Footing]) -> List<Place> {
  claim result.size == footings.size
  claim every id in 0..footings.size { result[id] == place_of(footings, id) }

  List.filled_by(footings.size, id => place_of(footings, id))
}

pub fn count_in(footings: [Footing], place: Place) -> Size {
  all_places(footings).count(found => found == place)
}

// No basket is lost, and none is counted twice.
pub proof fn every_basket_is_counted_once(footings: [Footing]) {
  claim count_in(footings, :stacked)
      + count_in(footings, :held)
      + count_in(footings, :falling)
      + count_in(footings, :grounded)
    == footings.size
}

// Only stacked baskets weigh on a stacked one, so the porter never allows for one that has fallen.
pub proof fn a_pile_shares_its_place(footings: [Footing], id: Size, lower: Size) {
  require id < footings.size, lower < footings.size
  claim if bears_on(footings, id, lower) { place_of(footings, id) == place_of(footings, lower) }
  decreases footings[id].level

  if beneath(footings, id) is some(other) { a_pile_shares_its_place(footings, other, lower) }
}

// A basket is stacked exactly when its weight comes down on the porter's head.
pub proof fn stacked_means_carried(footings: [Footing], id: Size) {
  require id < footings.size
  claim (place_of(footings, id) == :stacked)
    == any base in 0..footings.size { footings[base].on == :head and bears_on(footings, id, base) }
  decreases footings[id].level

  if beneath(footings, id) is some(other) { stacked_means_carried(footings, other) }
}

// Any basket that another rests on is a lower one, and rests on something itself.
pub spec fn is_sound(footings: [Footing]) -> Bool {
  every footing in footings {
    if footing.on is :basket(other) {
      other < footings.size and footings[other].level < footing.level and footings[other].on != :air
    }
  }
}

pub proof fn only_the_airborne_fall(footings: [Footing], id: Size) {
  require id < footings.size, is_sound(footings)
  claim (place_of(footings, id) == :falling) == (footings[id].on == :air)
  decreases footings[id].level

  if beneath(footings, id) is some(other) { only_the_airborne_fall(footings, other) }
}

// A basket's weight goes down through all of the pile beneath it, and through nothing else.
pub proof fn weight_goes_all_the_way_down(footings: [Footing], id: Size, lower: Size) {
  require id < footings.size, is_sound(footings)
  claim bears_on(footings, id, lower)
    == (id == lower or footings[id].on is :basket(other) and bears_on(footings, other, lower))
}
