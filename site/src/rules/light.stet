// Light is counted in whole numbers, so that a match can be exact.

pub const brightest = 20_000

// An eye has some noise of its own, so a small error in very dim water is hard to see.
const eye_noise = 30

pub const darkest_contrast = -1000

// No lamp can be further out than the brightest one in black water.
const brightest_contrast = brightest * 1000 / eye_noise + 1

// However bright a mistake is, it adds no more than this to the water below it.
pub const strongest_glare = 2000

pub type Light = Int where 0 <= it <= brightest

// How far something is from the brightness of the water around it, in thousandths. A shadow is
// negative, and a glow is positive.
pub type Contrast = Int where darkest_contrast <= it <= brightest_contrast

// The light that mistakes add to the water or take from it, in the same thousandths.
pub type Glare = Int where darkest_contrast <= it <= strongest_glare

// How a belly looks from underneath, against the open water above it.
pub fn contrast(lamp: Light, water: Light) -> Contrast {
  claim (result == 0) == (lamp == water)
  claim (result > 0) == (lamp > water)

  // It's the least number of thousandths that covers the error.
  spec error = (lamp - water).abs() * 1000
  claim (result.abs() - 1) * (water + eye_noise) < error
  claim error <= result.abs() * (water + eye_noise)

  // Rounding away from zero keeps the smallest error from counting as a match.
  size = ((lamp - water).abs() * 1000).ceil_div(water + eye_noise)
  if lamp > water { size } else { -size }
}

// The light that reaches an eye: that of the open water, and the glare of any mistakes overhead.
pub fn with_glare(water: Light, glare: Glare) -> Light {
  claim if glare == 0 { result == water }
  claim if glare > 0 { result >= water } else { result <= water }

  // It gets all of the glare to within a unit, as far as there's light to take or room for more.
  spec shortfall = glare * (water + eye_noise) - (result - water) * 1000
  claim (shortfall < 1000 or result == brightest) and (shortfall > -1000 or result == 0)

  (water + glare * (water + eye_noise) / 1000).clamp(0, brightest)
}

expect contrast(970, 970) == 0
expect contrast(1470, 970) == 500
expect contrast(0, 970) == -970
expect contrast(brightest, 0) == 666_667
expect with_glare(970, 500) == 1470
expect with_glare(970, -500) == 470
