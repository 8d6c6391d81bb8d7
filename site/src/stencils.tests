import ./fit { fit }
import ./grid { Grid }

test "every shape fits every grid" {
  expect fit(Shape.all[each(0..6)].stroke(), Grid.all[each(0..4)]) is :fitted(_)
}

test "every initial fits every grid" {
  points = initial(letters()[each(0..26)]) else panic("a letter is missing")
  expect fit(points, Grid.all[each(0..4)]) is :fitted(_)
}

test "a stencil keeps its corners" {
  points = initial("L") else panic("L is missing")
  expect points.first() == Point { x: 340, y: 100 } and points.last() == Point { x: 660, y: 620 }
  expect points.all(point => point.x == 340 or point.y == 620)
}

expect initial("") is none and initial("AB") is none and initial("é") is none
