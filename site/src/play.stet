// The page's state, and the clock that moves it on.
import vectors { vec2 }
import ./basket { Load }
import ./body { Vector }
import ./camera { Camera, ceiling_for }
import ./errand { Weather }
import ./figure { Figure }
import ./finger { Direction, Strength }
import ./gesture { Gesture, tap_target }
import ./joints
import ./patter { Patter }
import ./physics { tick }
import ./records
import ./saves { Saves }
import ./scraps { Litter, knocks_between }
import ./seam { Seam }
import ./sound
import ./yard { Yard }

const first_loads: List<Load> = [:melons, :bread, :feathers, :bread, :melons, :bread, :feathers]

// How far an arrow key carries a basket, in meters.
const key_step = 0.04

pub var scene = Yard(first_loads)
pub var lens = Camera { width: 1280.0, height: 800.0, ceiling: ceiling_for(first_loads.size) }
pub var limbs = Figure()
pub var streak = Saves()
pub var talk = Patter()
pub var litter = Litter {}
pub var strength = Strength.shove
pub var weather = Weather.breeze
pub var is_slow = false

// What the pointer that's down is doing. Any other pointers are ignored until it's lifted.
pub var press: Gesture? = none

// The browser sends a click even after a drag from a button, and that mustn't load another basket.
var was_dragged = false

// Where the mouse is resting over the yard, and what a click there would prod.
var hovered: Vector? = none

pub live preview = if @press is none and @scene.finger is none and @hovered is some(pixel) {
  tap_target(@scene, @lens.to_yard(pixel))
} else {
  none
}

pub live weakest = joints.weakest(@scene.baskets)
pub live seam = @weakest.map(joint => Seam(@scene, joint))
pub live tower = @scene.tower()
pub live can_restack = not @scene.is_on_errand() and not @scene.strays().is_empty()

// The buttons and the arrow keys prod the middle of the tower, until another level is chosen.
pub var chosen_level: Int? = none
live aimed_level = min(@chosen_level else (@tower.size / 2), @tower.size - 1)
pub live aimed_at: Size? = @tower.get(@aimed_level)

pub live keys_are_carrying = @scene.hand is not none and @press is none

pub fn order(load: Load) { @scene.order(load) }

pub fn click_load(load: Load, event: PointerEvent) {
  is_from_keyboard = event.click_count == 0
  if is_from_keyboard or not @was_dragged { order(load) }
}

pub fn restack() { @scene.restack() }
pub fn toggle_slow_motion() { @is_slow = not @is_slow }
pub fn toggle_freeze() { @scene.set_porter_frozen(not @scene.is_porter_frozen) }
pub fn shift_aim(change: Int) { @chosen_level = max(@aimed_level + change, 0) }
pub fn choose_strength(choice: Strength) { @strength = choice }

pub fn send() { @scene.send(@weather) }
pub fn load_again() { @scene.load_again() }

pub fn choose_next_weather() {
  choose_weather(Weather.all[(Int(@weather) + 1) % Weather.all.size])
}

pub fn choose_weather(choice: Weather) {
  if not @scene.is_on_errand() { @weather = choice }
}

pub fn clear() {
  was_on_errand = @scene.is_on_errand()
  cancel_press()
  @scene.clear()
  (@streak, @talk) = (Saves(), Patter.after_clearing())
  if was_on_errand { mind_outcome() }
}

// An errand was under way a moment ago, so any outcome is a new one.
fn mind_outcome() {
  last = @scene.outcome else return
  records.enter(last.errand)
  @talk.remark_on(last, records.is_beaten)
}

pub fn prod(direction: Direction) {
  if @aimed_at is some(id) { @scene.prod(id, direction, @strength) }
}

pub fn toggle_carrying() {
  if @keys_are_carrying {
    @scene.let_go()
  } else if @press is none and @aimed_at is some(id) {
    @scene.pick_up(id)
  }
}

pub fn shift_hand(direction: Vector) {
  hold = @scene.hand else return
  pixel = @lens.to_screen(hold.destination() + direction * key_step)
  in_window = pixel.max(vec2(0.0, 0.0)).min(vec2(@lens.width, @lens.height))
  @scene.lead_hand(@lens.to_yard(in_window))
}

fn pixel_of(event: PointerEvent) -> Vector { vec2(event.client_x, event.client_y) }

// `offer` is the load whose button was pressed, or none for a press in the yard.
pub fn pointer_down(event: PointerEvent, offer: Load? = none) {
  if event.button != 0 or @press is not none { return }
  if offer is not none and not @scene.can_load() { return }
  @press = Gesture(event.id, pixel_of(event), offer, @scene, @lens)
  @was_dragged = false
}

pub fn pointer_move(event: PointerEvent) {
  if edit @press is some(press) and press.pointer == event.id {
    press.move_to(pixel_of(event))
    @was_dragged = press.is_drag
  }
}

pub fn hover(event: PointerEvent) {
  @hovered = if event.touch { none } else { pixel_of(event) }
}

pub fn stop_hovering() { @hovered = none }

pub fn pointer_up(event: PointerEvent) {
  if @press is some(press) and press.pointer == event.id {
    press.finish(edit @scene, @lens, @strength)
    @press = none
  }
}

pub fn pointer_cancel(event: PointerEvent) {
  if @press?.pointer == event.id { cancel_press() }
}

fn cancel_press() {
  @scene.let_go()
  @press = none
}

// A button that's released in another window is never reported.
task let_go_on_blur {
  loop {
    await Window.wait_for(["blur"])
    cancel_press()
  }
}

task animate {
  var last_frame = await Window.next_frame(), owed = 0.0
  loop {
    now = await Window.next_frame()

    // A hidden tab gets no frames, so a long gap counts as a short one.
    owed += min(now - last_frame, 100.0) / 1000.0 * (if @is_slow { 0.25 } else { 1.0 })
    last_frame = now
    ticks = (owed / tick).round().to_int_clamped()
    owed -= F64(ticks) * tick
    if ticks > 0 { advance(ticks) }
  }
}

fn advance(ticks: Int) {
  before = copy @scene.baskets
  (watched, was_on_errand) = (@weakest, @scene.is_on_errand())
  if edit @press is some(press) { press.act(edit @scene, @lens, @strength) }
  for _ in 0..ticks {
    @scene.advance()
    @limbs.follow(@scene.porter, watched, tick)
    news = @streak.follow(@scene, watched, tick)
    @talk.follow(@scene, news, tick)
  }

  seconds = F64(ticks) * tick
  if was_on_errand { mind_outcome() }
  @lens.follow(
    @scene.porter.x,
    @scene.baskets.size,
    seconds,
    bound_for: @scene.errand?.bed().x,
    tower: @tower.map(id => @scene.baskets[id].body.position.x),
  )
  @litter.drift(seconds)
  for knock in knocks_between(before, @scene.baskets) {
    @litter.shake_out(knock)
    sound.thump(knock)
  }
}

task fit_window {
  loop {
    (width, height) = Window.size()
    (@lens.width, @lens.height) = (F64(width), F64(height))
    await Window.wait_for(["resize"])
  }
}
