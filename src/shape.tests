test "a box" {
  shape = Shape.box(Cuboid { length_cm: 500.0, width_cm: 400.0, depth_cm: 250.0 })
  expect shape.capacity() == 50_000 and shape.liters_at(100.5) == 20_100
}

test "an upright cylinder" {
  shape = Shape.upright_cylinder(UprightCylinder { diameter_cm: 200.0, depth_cm: 300.0 })
  expect shape.capacity() == 9425 and shape.liters_at(100.0) == 3142
}

test "a lying cylinder holds 19.55% at a quarter of its height" {
  shape = Shape.lying_cylinder(LyingCylinder { diameter_cm: 200.0, length_cm: 400.0 })
  expect [0.0, 50.0, 100.0, 200.0].map(depth => shape.liters_at(depth)) == [0, 2457, 6283, 12_566]
}

test "a measured tank is straight between its marks" {
  first = each("", `{"depth_cm":0,"liters":0},`)
  rest = `{"depth_cm":100,"liters":8000},{"depth_cm":200,"liters":10000}]}`
  shape = json.decode<Shape>(`{"measured":[` + first + rest)
  expect [0.0, 25.0, 100.0, 150.0].map(depth => shape.liters_at(depth)) == [0, 2000, 8000, 9000]
  expect shape.capacity() == 10_000
}

test "marks that don't rise are refused" {
  marks = each(
    "",
    `{"depth_cm":0,"liters":0}`,
    `{"depth_cm":0,"liters":5}`,
    `{"depth_cm":9,"liters":5},{"depth_cm":9,"liters":6}`,
    `{"depth_cm":8,"liters":5},{"depth_cm":9,"liters":4}`,
  )
  expect json.try_decode<Shape>(`{"measured":[` + marks + "]}") is none
}

test "deeper water is never less water" (
  a: Centimeters,
  b: Centimeters,
  x: Centimeters,
  y: Centimeters,
) {
  shapes: List<Shape> = [
    :box(Cuboid { length_cm: a, width_cm: a, depth_cm: b }),
    :upright_cylinder(UprightCylinder { diameter_cm: a, depth_cm: b }),
    :lying_cylinder(LyingCylinder { diameter_cm: a, length_cm: b }),
  ]
  for shape in shapes {
    expect shape.liters_at(min(x, y)) <= shape.liters_at(max(x, y)) <= shape.capacity()
  }
}
