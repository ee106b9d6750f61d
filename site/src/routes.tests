import ./geometry { Point }
import ./helpers { at, barrier, drawn, one_street }
import ./sketch { Sketch, never_opens }
import ./units { meter }

// A block with a short side and a long way round, and a road across the short side until 8.
fn block() -> Network {
  around: List<List<Point>> = [
    [at(100, 400), at(100, 240)],
    [at(100, 240), at(420, 240)],
    [at(420, 240), at(420, 400)],
  ]

  Network.of(Sketch {
    ..one_street(),
    streets: drawn([[at(100, 400), at(900, 400)]] + around),
    barriers: [
      barrier("Mill Road", at(250, 350), at(250, 450), 8),
      barrier("Bypass", at(700, 0), at(700, 800), none),
    ],
  })
}

fn meters_home(network: Network, age: Int, point: Point) -> Int? {
  node = network.node_of(point) else panic("the point isn't a node")
  steps = try way_home(network, age, survey_of(network, age), node)
  steps.sum(step => network.links[step.link].length) / meter
}

test "the way home goes round a barrier until it may be crossed" {
  expect meters_home(block(), 7, at(420, 400)) == 640
  expect meters_home(block(), 8, at(420, 400)) == 320
  expect meters_home(block(), 8, at(100, 400)) == 0
}

test "there's no way home from beyond a barrier that's never crossed" {
  expect meters_home(block(), 18, at(900, 400)) is none
  expect meters_home(block(), never_opens, at(900, 400)) == 800
}
