// The bests that the page shows, and their copy in the browser's storage.
import storage
import ./bests { Bests }
import ./errand { Errand }

// The usual notice of a failed save would cover a phone's controls.
live stored = storage.slot("bests", Bests(), shows_notice: false, on.outside_change: catch_up())

// These are kept apart from the storage, so that they can't go down if that fails or is erased.
pub var best = copy @stored.value

// Whether the last errand to end beat its weather's best.
pub var is_beaten = false

pub live is_unsaved = @stored.has_failed

fn catch_up() { @best.take_in(@stored.value) }

pub fn enter(finished: Errand) {
  // Another tab may have saved a best that this one hasn't heard of yet.
  @stored.read_again()
  catch_up()
  @is_beaten = @best.record(finished.weather, finished.coins())
  known = copy @best
  if known != @stored.value { @stored.change(it => it.take_in(known)) }
}
