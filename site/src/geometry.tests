import ./shapes { bow, oval, zigzag }

fn at(x: F64, y: F64) -> Point { Point { x, y } }

test "a triangle is measured" {
  triangle = points_of(zigzag([(10, 10), (40, 10), (40, 50)]))
  expect length_of(triangle) == 70.0 and area_of(triangle) == 600.0
  expect bounds_of(triangle) == Bounds { left: 10.0, top: 10.0, right: 40.0, bottom: 50.0 }
  expect degrees_turned(triangle[0], triangle[1], triangle[2]).is_near(90.0, 0.001)
}

test "even spacing carries on round a corner, and past a pen that stood still" {
  line = points_of(zigzag([(0, 0), (8, 0), (8, 0), (8, 8)]))
  expect evenly_spaced(line, 6.0) == [at(0.0, 0.0), at(6.0, 0.0), at(8.0, 4.0)]
}

test "segments cross only where they both reach" {
  expect segments_cross(at(0.0, 0.0), at(4.0, 4.0), at(0.0, 4.0), at(4.0, 0.0))
  expect not segments_cross(at(0.0, 0.0), at(1.0, 1.0), at(0.0, 4.0), at(4.0, 0.0))
}

test "segments on one straight line cross only if they overlap" {
  expect segments_cross(at(0.0, 0.0), at(3.0, 0.0), at(-1.0, 0.0), at(2.0, 0.0))
  expect not segments_cross(at(0.0, 0.0), at(3.0, 0.0), at(4.0, 0.0), at(7.0, 0.0))
}

test "a circle is a ring even if it's left open, and a smile isn't" {
  circle = points_of(oval(100.0, 100.0, 80.0, 80.0))
  expect is_ring(circle) and is_ring(circle[3..])
  expect not is_ring(points_of(bow((0.0, 0.0), (100.0, 0.0), 60.0)))
  expect not is_ring(points_of(zigzag([(5, 5)])))
}
