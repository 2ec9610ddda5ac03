import ../rules/world { World }

test "a bee is drawn along an unbroken path, and flies head first" {
  var world = World(:old_orchard, 1), last = world.apiary.bees[0].home.vector(), flown: F32 = 0
  for _ in 0..1500 {
    world.step()
    bee = world.apiary.bees[0]
    drawn = Pose(bee, F32(world.now))
    stride = drawn.at - last
    expect stride.length() < 25

    // It takes a moment to turn at the start of a flight.
    if world.now > bee.flight.start + 9 { expect stride.dot(drawn.forward) >= -0.01 }
    flown += stride.length()
    last = drawn.at
  }

  expect flown > 1000
}
