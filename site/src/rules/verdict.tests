import ../helpers { layout_of }

fn verdict_on(trials: [(Int, Int, Int)]) -> Verdict {
  judge(layout_of([(0, 0, 5), (4, 4, 2)]), layout_of(trials))
}

expect verdict_on([(4, 4, 2), (0, 0, 5)]).stars == 3
expect verdict_on([(4, 4, 3), (1, -1, 5)]).stars == 2
expect verdict_on([(0, 0, 5)]).stars == 1
expect verdict_on([(2, 0, 5)]).stars == 0
expect verdict_on([]).stars == 0

test "a second mass beside a planet is a stray, and costs stars" {
  hedged = verdict_on([(1, 0, 1), (0, 0, 4), (4, 4, 2)])
  expect hedged.findings.map(it => it.result) == [:close(Site { x: 0, y: 0 }, 4), :exact]
  expect hedged.strays == 1 and hedged.stars == 1
}
