import ./fit { fit }
import ./lines { bridges, stroke_through }

test "a narrow, slanting N gets no bridge" {
  letter = each(
    stroke_through([(310, 400), (630, 660), (280, 300), (660, 630)]),
    stroke_through([(710, 510), (230, 150), (710, 440), (210, 50)]),
  )
  expect fit(letter, :classic) is :crowded(_, _) or bridges(letter, :classic).is_empty()
}
