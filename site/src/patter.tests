import ./errand { Ending, Errand }
import ./helpers {
  Mind, mixed_loads, opening_loads, rocking_tower, run, run_until, settled, shoved_six_times,
}
import ./joints

test "he doesn't boast of eleven while the tower is coming down" {
  var mind = Mind {}, scene = Yard(mixed_loads[..10])
  scene.prod(2, :right, :wallop)
  scene.order(:bread)
  for _ in 0..100 {
    run(edit scene, 0.025)
    mind.follow(scene, 0.025)
    expect mind.patter.line() != "Eleven baskets high!"
  }
}

test "he calls it eleven high only while eleven are stacked, however late he's walloped" (
  level: u8,
  delay: u8,
) {
  var mind = Mind {}, scene = Yard(mixed_loads[..10])
  scene.prod(level % 10, :right, :wallop)
  for frame in 0..100 {
    if frame == delay % 40 { scene.order(:bread) }
    before = mind.patter.line()
    run(edit scene, 0.025)
    mind.follow(scene, 0.025)
    if mind.patter.line() != before and mind.patter.line() == "Eleven baskets high!" {
      expect scene.count(:stacked) == 11
    }
  }
}

test "he says that he's out of breath as soon as he has run for 10 s, and for long enough to read" {
  var mind = Mind {}, scene = each(rocking_tower(), shoved_six_times()), run_ticks = 0
  var gasp_ticks = 0
  while gasp_ticks < 2 * 240 {
    scene.advance()
    mind.follow(scene, 1.0 / 240.0)
    run_ticks = if scene.porter.speed.abs() > 0.8 { run_ticks + 1 } else { 0 }
    if run_ticks == 10 * 240 or gasp_ticks > 0 { gasp_ticks += 1 }
    expect (mind.patter.line() == "I'm out of breath!") == (gasp_ticks > 0)
  }
}

test "he laments the tower that he gave up, once he can speak" {
  var mind = Mind {}, scene = shoved_six_times()
  expect mind.listen(edit scene, 35) == ["I'm out of breath!", "Not the melons!"]
}

test "one shove costs him neither his breath nor his place" {
  var mind = Mind {}, scene = settled(opening_loads)
  scene.prod(2, :right, :shove)
  expect mind.listen(edit scene, 25) == ["Whoa!", "Ha! Not a crumb."]
  expect scene.count(:stacked) == 7
  expect scene.porter.x.abs() < 1.0 and scene.porter.speed.abs() < 0.02
}

fn outcome(ending: Ending, sold: Size) -> Outcome {
  Outcome {
    errand: Errand {
      weather: :gale,
      cart: 10.0,
      cargo: List.filled(3, Load.bread),
      sold: List.filled(sold, Load.bread),
    },
    ending,
  }
}

test "he remarks on each way that an errand can end, and no wobble cuts that short" {
  (last, is_best, words) = each(
    (outcome(:delivered, 3), true, "My best day yet!"),
    (outcome(:delivered, 3), false, "Sold, every one!"),
    (outcome(:delivered, 2), false, "Well, I sold some."),
    (outcome(:spilled, 0), false, "Nothing left to sell…"),
    (outcome(:too_late, 0), false, "The cart has gone!"),
    (outcome(:called_off, 1), true, "Called off? Fine."),
  )
  var mind = Mind {}, scene = settled(List.filled(7, Load.melons))
  mind.patter.remark_on(last, is_best)
  scene.prod(3, :left, :shove)
  var has_wobbled = false
  for _ in 0..40 {
    run(edit scene, 0.05)
    news = mind.saves.follow(scene, joints.weakest(scene.baskets), 0.05)
    mind.patter.follow(scene, news, 0.05)
    if news.turn is some(:wobbled(_)) { has_wobbled = true }
    expect mind.patter.line() == words
  }

  expect has_wobbled
}

test "his remark on an errand waits until he has said that he's out of breath" {
  var mind = Mind {}, scene = shoved_six_times()
  run_until(edit scene, 35, now => now.porter.is_out_of_breath())
  mind.follow(scene, 0.0)
  mind.patter.remark_on(outcome(:too_late, 0), false)
  expect mind.patter.line() == "I'm out of breath!"
  expect mind.listen(edit scene, 10).first() == "The cart has gone!"
}

// What he's saying after three more seconds in which nothing happens.
fn next_line(edit patter: Patter) -> Text? {
  patter.follow(Yard([]), News {}, 3.0)
  patter.line()
}

test "a verdict that has to wait stands in for a lament, whichever came first" {
  var patter = Patter()
  patter.say(gasp, :gasp)
  for is_spill in each([true, false], [false, true]) {
    if is_spill {
      patter.follow(Yard([]), News { spilled: :melons }, 0.0)
    } else {
      patter.remark_on(outcome(:spilled, 0), false)
    }
  }

  expect patter.line() == "I'm out of breath!"
  expect next_line(edit patter) == "Nothing left to sell…"
  expect next_line(edit patter) is none
}

test "a lament waits for a verdict that he's already giving" {
  var patter = Patter()
  patter.remark_on(outcome(:too_late, 0), false)
  patter.follow(Yard([]), News { spilled: :melons }, 0.0)
  expect patter.line() == "The cart has gone!"
  expect next_line(edit patter) == "Not the melons!"
}
