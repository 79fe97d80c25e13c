// The colors of cherry wood and bark, which the standing tree and the sawn boards share.
import shading { Rgb, Vec2, floor, fract, mix, noise, smoothstep, srgb, vec2 }
import ./paint { chance }

const sapwood = srgb(0xf6dfae)
const heartwood = srgb(0xe6b076)
const latewood_tint = srgb(0xa87450)
const dark_bark = srgb(0x2e1c1a)
const light_bark = srgb(0x70483a)

// Wood that was grown in `year`, in a tree that's now `age`. `blur` is how many years one pixel
// spans. Rings that are too fine to draw fade to their average color, so that they don't shimmer.
pub fn wood(year: F32, age: F32, blur: F32) -> Rgb {
  through = fract(year)
  darkening = through.powi(3) * smoothstep(1, 1 - shading.clamp(blur, 0.04, 0.3), through)
  sharp = darkening * (0.85 + chance(floor(year), 0) * 0.45)
  soft = 0.24 - shading.cos((through - 0.25) * 6.283) * 0.24 * smoothstep(0.7, 0.4, blur)
  late = shading.saturate(mix(sharp, soft, smoothstep(0.18, 0.4, blur)))
  base = heartwood.mix(sapwood, smoothstep(age - 7, age - 3, year))
  base.mix(base * latewood_tint, late) * (0.9 + noise(vec2(year * 0.6, 3)) * 0.18)
}

// The brightness of the fine streaks that run along the grain, which is upright in `at`.
pub fn fibers(at: Vec2, pixel: F32) -> F32 {
  fine = (noise(at * vec2(230, 9)) - 0.5) * smoothstep(0.009, 0.002, pixel)
  1 + fine * 0.16 + (noise(at * vec2(45, 1.6)) - 0.5) * 0.1
}

// Cherry bark is banded across the stem.
pub fn bark(at: Vec2, light: F32) -> Rgb {
  dark_bark.mix(light_bark, light * (0.45 + noise(at * vec2(14, 55)) * 0.55))
}
