test "lights drift toward the back of the car" {
  before = lights(100.0, 3.0)
  expect not before.is_empty()
  for light in lights(100.5, 3.0).filter(light => 0.5 < light.x < 2.5) {
    expect before.any(was => was.y == light.y and was.x < light.x)
  }
}

test "a light colors the water near it, and none that's far away" {
  lamp = Light { x: 1.0, y: 0.5, radius: 0.2, hue: :red }
  near = lighting_at(1.1, 0.5, 1.0, [lamp]).water
  expect near.red > 200.0 and near.blue < 60.0
  expect lighting_at(2.0, 0.5, 1.0, [lamp]).water == unlit_water
}

test "no light pops in or out at the window's edges" {
  meters = 3.0 * F64(each(0..200))
  x = each(0.0, 2.0)
  narrow = lighting_at(x, 0.5, 1.0, lights(meters, 2.0))
  shifted = lighting_at(x, 0.5, 1.0, lights(meters + 0.01, 9.0))
  expect (narrow.water.red - shifted.water.red).abs() < 2.0
}

test "the skyline drifts toward the back of the car" {
  // Driving the length of a building moves every roof along by a building's width.
  width = building_meters * skyline_parallax
  places = List.filled_by(8, index => (F64(index) + 0.5) * width)
  before = places.map(x => roof_at(0.0, x))
  after = places.map(x => roof_at(building_meters, x))
  expect after != before and after[1..] == before[..7]
}
