// The colors that mean the same thing wherever they're drawn.
import shading { Rgb, abs, rgb, sign, smoothstep }
import ../rules/gaze
import ../rules/light { Contrast }

pub const matched = rgb(0.1, 0.72, 1)
pub const too_bright = rgb(1, 0.56, 0.12)
pub const too_dark = rgb(0.6, 0.06, 0.42)
pub const hunter_green = rgb(0.3, 1, 0.3)

// The color of water that has this much light, where 1 is a full moon's at the surface.
pub fn tint(light: F32) -> Rgb {
  rgb(0.0008, 0.0016, 0.009)
    + rgb(0.002, 0.04, 0.125) * light.pow(0.62)
    + rgb(0.02, 0.15, 0.15) * light.pow(1.35)
}

// How plainly an error shows, from -1 for a shadow to 1 for a glare. It's a half just where a
// hunter begins to notice.
pub fn plainness(contrast: Contrast) -> F32 {
  sign(F32(contrast)) * smoothstep(0, 2 * F32(gaze.faintest), abs(F32(contrast)))
}
