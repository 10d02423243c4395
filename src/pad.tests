const everything = Pad { left: true, right: true, down: true, up: true }

fn resolved(rule: Opposites, frames: [Pad]) -> List<(Lean, Lean)> {
  var resolver = Resolver(rule)
  frames.map(held => resolver.resolve(held))
}

test "each rule settles opposites for as long as they're held" {
  frames = [Pad { left: true, down: true }, everything, everything]
  expect resolved(:cancel, frames) == [(-1, -1), (0, 0), (0, 0)]
  expect resolved(:up_wins, frames) == [(-1, -1), (0, 1), (0, 1)]
  expect resolved(:last_wins, frames) == [(-1, -1), (1, 1), (1, 1)]
  expect resolved(:first_wins, frames) == [(-1, -1), (-1, -1), (-1, -1)]
}

test "opposites that go down together have no first or last" {
  frames = [Pad { left: true }, Pad {}, everything]
  expect resolved(each(:first_wins, :last_wins), frames) == [(-1, 0), (0, 0), (0, 0)]
}

test "a direction that's pressed again becomes the last" {
  both = Pad { left: true, right: true }
  frames = [Pad { left: true }, both, Pad { right: true }, both]
  expect resolved(:last_wins, frames) == [(-1, 0), (1, 0), (1, 0), (-1, 0)]
}
