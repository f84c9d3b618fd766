fn ringed(tilt: Tilt, lean: Lean) -> Sky {
  var sky = Sky { tilt }
  sky.rings[:inner] = lean
  sky
}

// At the first solstice, it's noon at longitude 90.
fn is_shaded_at_midsummer_noon(sky: Sky, latitude: F64) -> Bool {
  sky.light_at(6.0).past_rings(sphere.point_at(latitude, 90.0)) < 1.0
}

test "the sun is over the equator at the equinoxes, and over the tropics at the solstices" {
  sky = Sky { tilt: 25 }
  for (time, latitude) in [(0.0, 0.0), (6.0, 25.0), (12.0, 0.0), (18.0, -25.0)] {
    expect sphere.latitude(sky.sun_at(time)).is_near(latitude, 1e-9)
  }
}

// By the law of sines, an edge at radius r shades the latitude 30 - asin(r sin 30), which is -7.6
// for 1.22 and -21.3 for 1.56.
test "a level ring shades the half of the world that's in winter" {
  sky = ringed(30, 0)
  shaded = [20.0, 0.0, -7.0, -8.0, -21.0, -22.0].map(it => is_shaded_at_midsummer_noon(sky, it))
  expect shaded == [false, false, false, true, true, false]
}

// Here the edges fall at 20 + asin(r sin 30), which is 57.6 and 71.3.
test "a ring that leans further than the sun climbs shades the half that's in summer" {
  sky = ringed(20, 50)
  shaded = [57.0, 58.0, 71.0, 72.0, -60.0].map(it => is_shaded_at_midsummer_noon(sky, it))
  expect shaded == [false, true, true, false, false]
}

test "a ring that's edge on to the sun casts no shadow" (tilt: Tilt, latitude: Lean) {
  expect not is_shaded_at_midsummer_noon(ringed(tilt, tilt), F64(latitude))
}
