import ../helpers { layout_of }

expect all_sites.size == 177
expect site_at(7, 2) is not none and site_at(7, 3) is none and site_at(8, 0) is none
expect Site { x: 0, y: 0 }.name() == "H8" and Site { x: -7, y: 2 }.name() == "A10"

test "the order that masses were placed in makes no difference to a path" (launch: Launch) {
  one_way = layout_of([(1, 2, 9), (-4, 0, 5), (3, -5, 7)])
  another = layout_of([(3, -5, 7), (-4, 0, 5), (1, 2, 9)])
  expect one_way.fly(launch) == another.fly(launch)
}

test "the nearest free site is never one that's taken" {
  point = Vector { x: 13.0, y: 21.0 }
  expect layout_of([]).nearest_free_site(point) == Site { x: 1, y: 2 }
  expect layout_of([(1, 2, 5)]).nearest_free_site(point) == Site { x: 2, y: 2 }
}
