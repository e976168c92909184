// A full moon, and one cloud that's 20 wide.
fn sky_with_cloud_at(x: F32) -> Sky {
  cloud = Cloud { at: vec2(x, moon_at.y), half_width: 10, wind: 0, speed: 0, shape: 0 }
  var sky = Sky { clouds: [cloud], fullness: 1 }
  sky.light_the_surface()
  sky
}

test "the water gets darker with depth" {
  sky = sky_with_cloud_at(0)
  expect [F32(0), 18, 72].map(y => sky.water_light(vec2(100, y))) == [4000, 1471, 73]
}

test "a cloud beside the moon casts a shadow that falls farther out" {
  sky = sky_with_cloud_at(125)
  expect [F32(100), 122, 140, 158].map(x => sky.water_light(vec2(x, 0))) == [4000, 4000, 1200, 4000]
}

test "a cloud across the moon dims the water beyond its shadow too" {
  sky = sky_with_cloud_at(100)
  expect [F32(100), 180].map(x => sky.water_light(vec2(x, 0))) == [660, 2200]
}

test "the moon waxes and wanes, and the wind never carries the clouds off for good" {
  var sky = Sky(), phases = List<F32>()
  for _ in 0..300 * extent.ticks_per_second {
    sky.step()
    phases.push(sky.fullness)
  }

  expect phases.min() == 0 and phases.max() == 1
  expect abs(sky.fullness - 0.7) < 0.01
  expect sky.clouds.count(cloud => 0 < cloud.at.x < extent.width) >= 3
}

test "lightning lights the whole sea, and can't strike again until it has faded" {
  var sky = sky_with_cloud_at(125)
  sky.strike_lightning()
  sky.step()
  expect sky.water_light(vec2(140, 0)) > 6000

  for _ in 0..45 {
    sky.strike_lightning()
    sky.step()
  }

  expect sky.water_light(vec2(140, 0)) < 1400
}
