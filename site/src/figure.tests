test "at any speed, one foot is planted and doesn't slide, and both stay under him" {
  speed = each(-3.5, -1.0, 0.1, 0.5, 2.0)
  var figure = Figure(), man = Porter {}
  for _ in 0..1000 {
    before = figure.pose(man).legs
    man.speed += limited(speed - man.speed, 0.025)
    man.x += man.speed / 240.0
    figure.follow(man, none, 1.0 / 240.0)
    legs = figure.pose(man).legs
    expect [0, 1].any(foot => legs[foot].end == vec2(before[foot].end.x, ankle_height))
    expect legs.all(leg => (leg.end.x - man.x).abs() < 0.5)
  }
}

test "his knees bend outward when he crouches" {
  legs = Figure().pose(Porter { crouch: 0.25 }).legs
  expect legs[0].bend.x < legs[0].end.x - 0.1 and legs[1].bend.x > legs[1].end.x + 0.1
}
