fn ringed(tilt: Tilt, lean: Lean) -> Sky {
  var sky = Sky { tilt }
  sky.rings[:inner] = lean
  sky
}

// At the first solstice, it's noon at longitude 90.
fn is_shaded_at_midsummer_noon(sky: Sky, latitude: F64) -> Bool {
  sky.light_at(6.0).past_rings(sphere.point_at(latitude, 90.0)) < 1.0
}

test "the sun is over the equator at the equinoxes, and over the tropics at the solstices" {
  sky = Sky { tilt: 25 }
  for (time, latitude) in [(0.0, 0.0), (6.0, 25.0), (12.0, 0.0), (18.0, -25.0)] {
    expect sphere.latitude(sky.sun_at(time)).is_near(latitude, 1e-9)
  }
}

// By the law of sines, an edge at radius r shades the latitude 30 - asin(r sin 30), which is -7.6
// for 1.22 and -21.3 for 1.56.
test "a level ring shades the half of the world that's in winter" {
  sky = ringed(30, 0)
  shaded = [20.0, 0.0, -7.0, -8.0, -21.0, -22.0].map(it => is_shaded_at_midsummer_noon(sky, it))
  expect shaded == [false, false, false, true, true, false]
}

// Here the edges fall at 20 + asin(r sin 30), which is 57.6 and 71.3.
test "a ring that leans further than the sun climbs shades the half that's in summer" {
  sky = ringed(20, 50)
  shaded = [57.0, 58.0, 71.0, 72.0, -60.0].map(it => is_shaded_at_midsummer_noon(sky, it))
  expect shaded == [false, true, true, false, false]
}

test "a ring that's edge on to the sun casts no shadow" (tilt: Tilt, latitude: Lean) {
  expect not is_shaded_at_midsummer_noon(ringed(tilt, tilt), F64(latitude))
}

// The sun is 20 degrees up from a level ring, so by the same law an edge at radius r shades the
// latitude 20 - asin(r sin 20).
test "each ring's edges are at their own distances" {
  (orbit, near, far) =
    each((Orbit.inner, 1.22, 1.56), (Orbit.middle, 1.6, 1.94), (Orbit.outer, 1.98, 2.32))
  var sky = Sky { tilt: 20 }
  sky.rings[orbit] = 0
  shaded = [near - 0.001, near + 0.001, far - 0.001, far + 0.001].map(radius => {
    drop = (radius * F64(20).to_radians().sin()).asin().to_degrees()
    is_shaded_at_midsummer_noon(sky, 20.0 - drop)
  })

  expect shaded == [false, true, true, false]
}

// With the sun overhead at 30 north, the inner ring at 0 shades from 7.6 to 21.3 south, the middle
// one at 10 from 3.2 to 11.6, and the outer one at 10 from 12.6 to 22.5.
test "a ring passes 12% of the light, and two in line pass 12% of that" {
  var sky = ringed(30, 0)
  sky.rings[:middle] = 10
  sky.rings[:outer] = 10
  light = sky.light_at(6.0)
  for (latitude, share) in [
    (0.0, 1.0), (-5.0, 0.12), (-10.0, 0.0144), (-12.0, 0.12), (-22.0, 0.12),
  ] {
    expect light.past_rings(sphere.point_at(latitude, 90.0)).is_near(share, 1e-12)
  }
}

// The point is 40 degrees from where the sun is overhead.
test "light falls off with the sun's height, and there's none at night" {
  light = ringed(30, 0).light_at(6.0)
  slant = F64(40).to_radians().cos()
  expect light.on_ground(sphere.point_at(70.0, 90.0)).is_near(slant, 1e-12)
  expect light.on_ground(sphere.point_at(-10.0, 90.0)).is_near(slant * 0.12, 1e-12)
  expect light.on_ground(sphere.point_at(0.0, -90.0)) == 0.0
}
