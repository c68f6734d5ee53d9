import ./point { point_of }
import ./sample { Sample }

fn through(xs: [i32]) -> List<Point> {
  xs.map(x => point_of(Sample { x, y: -x, pressure: 0, tilt_x: x, time: x }))
}

fn x_steps(guide: Guide, count: Size) -> List<F32> {
  List.filled_by(count, index => guide.step(index)[0])
}

expect can_guide(4, 8) and can_guide(8, 4)
expect not can_guide(4, 9) and not can_guide(9, 4) and not can_guide(3, 4)

test "a guide of the same size repeats the source's movement" {
  guide = Guide.new(through([0, 5, 7, 20]), 4, false)
  expect x_steps(guide, 3) == [5.0, 2.0, 13.0]
  expect guide.step(0) == [5.0, -5.0, 0.0, 0.0, 0.0, 0.0, 0.0, 0.0]
}

test "a slower stroke is guided over the same ground" {
  guide = Guide.new(through([0, 10, 30, 60]), 7, false)
  for index, step in x_steps(guide, 6) { expect step.is_near(F32(5 + 2 * index), 0.001) }
}

test "smoothing damps a spike, and leaves a parabola alone" {
  expect x_steps(Guide.new(through([0, 1, 2, 38, 39, 40]), 6, true), 5)
    == [1.0, 1.0, 18.0, 1.0, 1.0]
  expect x_steps(Guide.new(through([0, 5, 13, 22, 30, 35]), 6, true), 5)
    == [5.0, 8.0, 9.0, 8.0, 5.0]
}

test "a repeated sample leaves no hole in the motion" {
  expect x_steps(Guide.new(through([0, 5, 5, 12]), 4, false), 3) == [5.0, 5.0, 7.0]
}
