// Helpers that open the page, act on it and read the picture back.
import test_tabs { BrowserTab, becomes_true, css, open_tab, wait }
import vectors { vec2 }
import ./basket { Load }
import ./body { Vector }

pub fn open_page() -> BrowserTab {
  tab = open_tab("/")
  tab.set_frame_rate(20)
  tab
}

// Every frame has to be drawn, so a long test draws few. Any fewer, and the yard would lose time.
pub fn draw_slowly(tab: BrowserTab) { tab.set_frame_rate(10) }

pub fn open_slowly() -> BrowserTab {
  tab = open_page()
  draw_slowly(tab)
  tab
}

// Clears the yard, loads a basket for each of these keys, and lets the tower stand for two seconds.
pub fn load_afresh(tab: BrowserTab, keys: Str) {
  if tab.is_enabled("Clear") { tab.click("Clear") }
  for key in keys.chars { tab.press("{key}") }

  expect becomes_true(1s * (keys.size + 2), () => tally(tab) == [keys.size, 0, 0, 0])
  wait(2s)
  expect tally(tab) == [keys.size, 0, 0, 0]
}

// The bests that are shown for Breeze, Squall and Gale.
pub fn bests(tab: BrowserTab) -> List<Int> {
  tab.texts(css(".best")).filter_map(text => text.replace("Best ", "").to_int())
}

// What the page says of the errand.
pub fn news(tab: BrowserTab) -> Text { tab.texts(css(".news"))[0] }

// Waits for the errand to end, and returns what the page then says of it.
pub fn report(tab: BrowserTab) -> Text {
  expect becomes_true(60s, () => tab.count(css(".cart")) == 0)
  news(tab)
}

// How many are shown as stacked, held, falling and grounded.
pub fn tally(tab: BrowserTab) -> List<Int> {
  tab.texts(css(".tally dd")).filter_map(count => count.to_int())
}

// The numbers in an attribute such as "translate(1 2) rotate(3)" or "M 1 2 L 3 4".
pub fn numbers(tab: BrowserTab, selector: Str, name: Str = "transform") -> List<F64> {
  text = tab.attribute(css(selector), name) else panic("{selector} has no {name}")
  text.replace("(", " ").replace(")", " ").words().list().filter_map(word => word.to_float())
}

// Where something is drawn, in centimeters to the right of the yard's middle and above the ground.
pub fn spot(tab: BrowserTab, selector: Str) -> Vector {
  found = numbers(tab, selector)
  vec2(found[0], -found[1])
}

pub fn basket(id: Int) -> Text { ".basket[data-id='{id}']" }

// The loads of the baskets, in the order that they were added.
pub fn loads(tab: BrowserTab) -> List<Text> {
  List.filled_by(tab.count(css(".basket")), id => {
    classes = tab.attribute(css(basket(id)), "class") else panic("a basket has classes")
    Text(classes.words().list()[1])
  })
}

// The loads that he carries, from the bottom up.
pub fn tower(tab: BrowserTab) -> List<Text> {
  all = loads(tab)
  List
    .filled_by(all.size, id => id)
    .filter(id => tab.count(css("{basket(id)}.stacked")) == 1)
    .sorted_by(id => spot(tab, basket(id)).y)
    .map(id => all[id])
}

// The pixel of the window that shows a place, which is given as `spot` gives it.
pub fn pixel(tab: BrowserTab, place: Vector) -> Vector {
  world = numbers(tab, ".world")
  vec2(world[0] + place.x * world[2], world[1] - place.y * world[2])
}

pub fn point_to(tab: BrowserTab, place: Vector) {
  target = pixel(tab, place)
  tab.point_at(css(".stage"), target.x, target.y)
}

// What a drag begins on: a basket, a load's button, or any place in the yard.
pub type Grip = basket(Int) | button(Load) | place(Vector)

// Presses there, and drags through the places. The pointer is left down.
pub fn drag(tab: BrowserTab, from: Grip, places: [Vector], pause: Duration = 700ms) {
  match from {
    :basket(id) => point_to(tab, spot(tab, basket(id)))
    :button(load) => tab.hover("Add {load.name}")
    :place(place) => point_to(tab, place)
  }

  tab.pointer_down()
  drag_on(tab, places, pause: pause)
}

// Moves a pointer that's down to each place in turn, and pauses at each.
pub fn drag_on(tab: BrowserTab, places: [Vector], pause: Duration = 700ms) {
  for place in places {
    point_to(tab, place)
    wait(pause)
  }
}

// Returns each new thing that he says in that many seconds.
pub fn overhear(tab: BrowserTab, seconds: Int) -> List<Text> {
  var said = List<Text>(), before = tab.texts(css(".speech p"))
  for _ in 0..seconds * 10 {
    wait(100ms)
    now = tab.texts(css(".speech p"))
    if now != before { said.extend(now) }
    before = now
  }

  said
}

pub fn saves(tab: BrowserTab) -> Text { tab.texts(css(".saves"))[0] }

// Presses each of the keys, whose names are separated by spaces, with no time between them.
pub fn press_keys(tab: BrowserTab, keys: Str) {
  for key in keys.words() { tab.press(key) }
}

// Drags a new basket from its button to the ground, 1.5 m to the left of where he began.
pub fn drop_on_his_left(tab: BrowserTab, load: Load) {
  drag(tab, :button(load), [vec2(-150.0, 14.0)])
  tab.pointer_up()
  wait(1s)
}
