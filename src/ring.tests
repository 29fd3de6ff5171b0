import ../tests/helpers { points }

test "a ring keeps its first corner, whichever way it runs and wherever it repeats one" {
  ring = points([(0, 0), (0, 0), (5, 0), (5, 0), (0, 3), (0, 0), (0, 0)])
  sound = SoundRing.through(counterclockwise(each(ring, ring.reversed())))
  expect sound.corners == points([(0, 0), (5, 0), (0, 3)])
}

test "a loop has to end where it began, and be a sound ring" {
  closed = points([(0, 0), (5, 0), (0, 3), (0, 0)])
  expect is_counterclockwise_loop(closed) and not is_counterclockwise_loop(closed.reversed())
  expect not is_counterclockwise_loop(closed[..3]) and not is_counterclockwise_loop([])
  expect not is_counterclockwise_loop(closed + closed)
}
