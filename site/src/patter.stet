// What the porter says, and which of his remarks may cut another short.
import ./basket { Load }
import ./errand { Outcome }
import ./saves { News }
import ./yard { Yard }

const speaking_seconds = 2.2

const gasp = "I'm out of breath!"

const cries: List<Text> = ["Whoa!", "Steady, steady…", "No no no no!", "Come back here!", "Hup!"]

const boasts: List<Text> = [
  "Ha! Not a crumb.",
  "Is that all you have?",
  "I meant to do that.",
  "Look, no hands.",
  "My aunt prods harder.",
  "Thirty years of practice.",
  "Don't you have work to do?",
]

table lament(load: Load) -> Str {
  :bread    => "That was fresh today…"
  :melons   => "Not the melons!"
  :feathers => "It's only feathers."
}

fn verdict(last: Outcome, is_best: Bool) -> Str {
  match last.ending {
    :delivered if is_best => "My best day yet!"
    :delivered if last.errand.sold.size < last.errand.cargo.size => "Well, I sold some."
    :delivered => "Sold, every one!"
    :spilled => "Nothing left to sell…"
    :too_late => "The cart has gone!"
    :called_off => "Called off? Fine."
  }
}

// A verdict is what he makes of an errand. Any remark that's neither that nor a gasp is chatter.
type Rank = chatter | verdict | gasp

// Nothing interrupts a gasp, or the spill that follows would often hide it before it was read.
table replaces(later: Rank, earlier: Rank) -> Bool {
  _        | :gasp    => false
  :chatter | :verdict => false
  _        | _        => true
}

data Remark { words: Text, rank: Rank }

pub type Patter {
  latest: Remark = Remark { words: "Go on. Give it a prod.", rank: :chatter },
  seconds_left: F64 = 8.0,
  // A lament or a verdict that he hasn't yet been free to say.
  waiting: Remark? = none,
}

pub fn Patter.new() -> Patter { Patter {} }

pub fn Patter.after_clearing() -> Patter {
  var patter = Patter {}
  patter.say("Load me up, then.", :chatter)
  patter
}

pub fn Patter.line(self) -> Text? {
  if @seconds_left > 0.0 { @latest.words } else { none }
}

pub fn Patter.follow(edit self, scene: Yard, news: News, seconds: F64) {
  @seconds_left -= seconds
  if scene.porter.is_out_of_breath() { @say(gasp, :gasp) }
  if news.has_gained_basket and scene.count(:stacked) == yard.most_baskets {
    @say("Eleven baskets high!", :chatter)
  }

  if news.spilled is some(load) { @hold(lament(load), :chatter) }
  @catch_up()
  match news.turn {
    some(:wobbled(_)) if scene.is_porter_frozen => @say("I can't move!", :chatter)
    some(:wobbled(count)) => @say(cries[count.floor_mod(cries.size)], :chatter)
    some(:saved(count)) => @say(boasts[count.floor_mod(boasts.size)], :chatter)
    none => {}
  }
}

pub fn Patter.remark_on(edit self, last: Outcome, is_best: Bool) {
  @hold(verdict(last, is_best), :verdict)
  @catch_up()
}

fn Patter.is_free_for(self, rank: Rank) -> Bool {
  @seconds_left <= 0.0 or replaces(rank, @latest.rank)
}

// Says it now, or not at all.
fn Patter.say(edit self, words: Str, rank: Rank) {
  if @is_free_for(rank) {
    (@latest, @seconds_left) = (Remark { words, rank }, speaking_seconds)
  }
}

// Keeps it until he's free to say it. Only one can wait, so a verdict stands in for a lament.
fn Patter.hold(edit self, words: Str, rank: Rank) {
  if @waiting is some(other) and not replaces(rank, other.rank) { return }
  @waiting = Remark { words, rank }
}

fn Patter.catch_up(edit self) {
  if @waiting is some(remark) and @is_free_for(remark.rank) {
    @say(remark.words, remark.rank)
    @waiting = none
  }
}
