import ./lines { bridges, stroke_through }

test "a loop that's two cells across keeps its bridge" {
  delta = stroke_through([(440, 420), (540, 260), (460, 260), (560, 420)])
  expect bridges(delta, :classic).size == 1
}
