const subject = vec2(100, 70)
const frame_seconds: F32 = 1.0 / 60.0

fn run_for(edit lens: Lens, trail: List<Vec2>?, frames: Size, clearing: Span = whole_window) {
  for _ in 0..frames {
    lens.track(subject, frame_seconds)
    lens.frame(trail, clearing, frame_seconds)
  }
}

// Where a place is in the window, in shares of its width and height.
fn share_of(camera: Camera2d, place: Vec2) -> Vec2 { (place - camera.top_left) / camera.size }

test "the view widens until the clearing holds the subject and all of its trail" {
  (aspect, clearing) = each(
    (1.78, Span { low: vec2(0.31, 0.08), high: vec2(0.65, 0.98) }),
    (1.78, Span { low: vec2(0.48, 0.18), high: vec2(0.58, 0.96) }),
    (0.56, Span { low: vec2(0.02, 0.1), high: vec2(0.27, 0.6) }),
  )

  trail = [vec2(-6, -4), each(vec2(1, -9), vec2(9, -68))]
  var lens = Lens()
  run_for(edit lens, trail, 150, clearing)
  for place in trail[..] + [Vec2.zero()] {
    at = share_of(lens.camera(F32(aspect)), subject + place)
    expect at == at.max(clearing.low).min(clearing.high)
  }
}

test "the view holds steady while the trail changes at each reading, and never jumps" {
  long: List<Vec2> = [vec2(3, -60)]
  short: List<Vec2> = if each(true, false) { [vec2(-2, -3)] } else { [] }
  var lens = Lens(), heights = List<F32>()
  run_for(edit lens, short, 120)
  for frame in 0..600 {
    before = share_of(lens.camera(1.6), subject)
    run_for(edit lens, if frame / 15 % 2 == 0 { long } else { short }, 1)
    expect (share_of(lens.camera(1.6), subject) - before).length() < 0.04
    if frame >= 240 { heights.push(lens.camera(1.6).size.y) }
  }

  expect heights.all(height => 65 < height < 67)
}

test "once trails are off, the view goes back to just what it is without them" {
  var framed = Lens(), plain = Lens()
  run_for(edit framed, [vec2(0, -50)], 120, clearing: Span { high: vec2(0.3, 0.5) })
  run_for(edit framed, none, 120)
  plain.track(subject, 4)
  expect (framed.camera(1.6).top_left - plain.camera(1.6).top_left).length() < 0.001
  expect framed.camera(1.6).size == plain.camera(1.6).size
}

test "the view glides to the other clearing when trails are turned on or off, and doesn't jump" {
  (left, right) = (Span { high: vec2(0.3, 1) }, Span { low: vec2(0.7, 0), high: vec2(1, 1) })
  var lens = Lens()
  run_for(edit lens, none, 100, clearing: left)
  for frame in 0..200 {
    before = share_of(lens.camera(1.6), subject)
    if frame < 100 {
      run_for(edit lens, [], 1, clearing: right)
    } else {
      run_for(edit lens, none, 1, clearing: left)
    }

    after = share_of(lens.camera(1.6), subject)
    expect (after - before).length() < 0.02
    if frame == 99 { expect after.x > 0.7 }
    if frame == 199 { expect after.x < 0.3 }
  }
}

// A squid that flees can reach 19 units a second.
type Speed = Int where -20 <= it <= 20

test "however the subject darts about, its ring never leaves the clearing, with trails on or off" (
  darts: [(Speed, Speed)],
) {
  (aspect, clearing) = each(
    (1.78, Span { low: vec2(0.66, 0.18), high: vec2(0.99, 0.47) }),
    (1.78, Span { low: vec2(0.48, 0.18), high: vec2(0.58, 0.66) }),
    (0.56, Span { low: vec2(0.02, 0.1), high: vec2(0.27, 0.23) }),
  )

  trail: List<Vec2>? = match each(0..3) {
    0 => none
    1 => []
    else => [vec2(14, -20)]
  }

  var lens = Lens(), at = subject
  run_for(edit lens, trail, 100, clearing)
  for (across, down) in darts {
    for _ in 0..30 {
      at += vec2(F32(across), F32(down)) * frame_seconds
      lens.track(at, frame_seconds)
      lens.frame(trail, clearing, frame_seconds)
      for corner in [at - 1.25, at + 1.25] {
        share = share_of(lens.camera(F32(aspect)), corner)
        expect share == share.max(clearing.low).min(clearing.high)
      }
    }
  }
}

test "with room to spare, the clearing changes nothing, even on the way to another subject" {
  // This is the clearing of a window of 1280 by 720.
  clearing = Span { low: vec2(0.3, 0.25), high: vec2(0.78, 0.75) }
  var roomy = Lens()
  run_for(edit roomy, none, 100, clearing)
  roomy.forget_subject()

  var at = subject + each(vec2(-24, 13), vec2(24, -13))
  for _ in 0..120 {
    at += vec2(6, 6) * frame_seconds
    roomy.track(at, frame_seconds)
    expect (share_of(roomy.camera(1.78), roomy.focus) - 0.5).length() < 0.0001
  }
}
