test "taking hold of the launcher or its arrow doesn't change the aim" (aim: Launch) {
  expect aimed_at(aim, arrow_tip(aim)) == aim
  expect moved_to(aim, aim.start()) == aim
}

test "a mass that lies over the arrow's tip can still be picked up" {
  aim = Launch { bearing: 270, angle: 0, speed: 19 }
  trials = Layout {}.with_mass(Site { x: -7, y: 0 }, 5)
  expect target_at(arrow_tip(aim), 0.3, aim, trials, []) == :trial(Site { x: -7, y: 0 })
  expect target_at(arrow_tip(aim), 0.3, aim, none, []) == :arrow
}

test "no number covers another, even if every beacon is lost from one spot on a phone" {
  launch = Launch { bearing: 0, angle: 0, speed: 9 }
  placed = badges(List.filled_by(24, number => Reading { number, launch, seen: some(:lost) }), 0.7)
  expect placed.size == 24
  for badge in placed {
    expect placed.count(it => it.at.distance_to(badge.at) < 19.0 * 0.7) == 1
  }
}

test "a press near a mass's middle takes it, on any screen and whatever else is there" (
  trials: Layout,
  aim: Launch,
) {
  pixel = each(0.3, 0.65, 1.2, 2.3)
  for site, _ in trials.masses {
    for bearing in 0..360 by 45 {
      point = site.point() + toward(F64(bearing)) * 1.9
      expect target_at(point, pixel, aim, trials, []) == :trial(site)
    }
  }
}
