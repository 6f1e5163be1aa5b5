import ./geometry { max_coordinate }
import ./model

fn leg(from: (Int, Int), to: (Int, Int)) -> Leg {
  Leg { from: Point { x: from.0, y: from.1 }, to: Point { x: to.0, y: to.1 } }
}

test "a leg is cut only if it's longer than the step" {
  expect leg((0, 0), (3, 4)).parts(model.step(5000)) == 1
  expect leg((0, 0), (3, 4)).parts(model.step(4999)) == 2
  expect leg((0, 0), (1000, 0)).parts(model.step(300_000)) == 4
  expect leg((7, 7), (7, 7)).parts(model.step(1000)) == 1
}

test "a half is rounded to the larger number, from either end" {
  expect leg((0, 0), (5, -5)).cut(1, 2) == Point { x: 3, y: -2 }
  expect leg((5, -5), (0, 0)).cut(1, 2) == Point { x: 3, y: -2 }
}

test "a leg across the whole plane is cut exactly" {
  across = leg((-max_coordinate, max_coordinate), (max_coordinate, -max_coordinate))
  expect across.cut(1, 3) == Point { x: -333_333_333_333_333_333, y: 333_333_333_333_333_333 }
  expect across.cut(20_000, 20_001)
    == Point { x: 999_900_004_999_750_012, y: -999_900_004_999_750_012 }
}

test "a leg's cuts are the model's" (from: model.Spot, to: model.Spot, thousandths: model.Stride) {
  drawn = leg(from, to)
  parts = drawn.parts(model.step(thousandths))
  expect List.filled_by(parts - 1, at => drawn.cut(at + 1, parts))
    == model.cuts(drawn.from, drawn.to, thousandths)
}
