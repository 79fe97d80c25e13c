// The country around the tree: sky, hills, distant woods and grass.
import gpu
import graphics { RenderPass }
import shading {
  Quad, Rgb, Rgba, Vec2, abs, exp, floor, mix, noise, saturate, sin, smoothstep, srgb, vec2,
}
import ./paint { Scene, chance, mottle }

const zenith = srgb(0x4f9cc0)
const pale_blue = srgb(0xa4d2dc)
const horizon = srgb(0xf8e8c8)
const winter_sky = srgb(0xb4c2d2)
const sunlight = srgb(0xfff4dc)
const haze = srgb(0xb4ccc8)
const pasture = srgb(0x9cb456)
const turf = srgb(0x2c4c2a)
const hay = srgb(0xc8a04c)
const buttercup = srgb(0xf8d048)
const snow = srgb(0xdce4e8)
const pine_green = srgb(0x2c5840)
const russet = srgb(0xc0682c)

const hill_count = 5
const trees_per_hill = 190
const distant_trees = paint.numbers(3 * trees_per_hill)
const blades = paint.numbers(2600)

// `scale` is the size of the landscape in meters. It grows as the camera backs away from the tree,
// which makes the hills seem distant.
pub fn draw_distance(edit pass: RenderPass, scene: Scene, scale: F32) {
  pass.fill(pixel => landscape(pixel.position_2d() / scale, scene))
  pass.draw_quads(
    gpu.Buffer.of(distant_trees),
    :alpha,
    number => distant_tree_quad(number, scale),
    (pixel, number) => distant_tree_color(number, pixel.uv, scene),
  )
}

pub fn draw_grass(edit pass: RenderPass, scene: Scene, opacity: F32) {
  pass.draw_quads(
    gpu.Buffer.of(blades),
    :alpha,
    number => blade_quad(number, scene),
    (pixel, number) => blade_color(number, pixel.uv, scene) * shading.white.with_alpha(opacity),
  )
}

fn sky(at: Vec2, scene: Scene) -> Rgb {
  blue = zenith.mix(winter_sky, scene.season.frost * 0.35)
  glow = exp(-(at - vec2(-0.55, 0.42)).length() * 3.2)
  low = horizon.mix(pale_blue, smoothstep(0.14, 0.42, at.y))
  clear = low.mix(blue, smoothstep(0.25, 0.9, at.y)).mix(sunlight, glow * 0.8)
  drift = vec2(at.x * 2.4 - scene.time * 0.03, at.y * 8)
  cloud = smoothstep(0.54, 0.74, mottle(drift + noise(drift * 3) * 0.25))
  clear.mix(sunlight, cloud * 0.6 * smoothstep(0.2, 0.4, at.y))
}

// The height of a hill's skyline. Hill 0 is the nearest.
fn ridge(hill: F32, x: F32) -> F32 {
  rolling = noise(vec2(x * (1.6 + hill * 0.3) + 40, hill * 7.3))
  crags = noise(vec2(x * 11 + 40, hill)) * max(hill - 2, 0) * 0.012
  0.015 + hill * 0.032 + rolling * (0.04 + hill * 0.03) + crags
}

fn in_haze(color: Rgb, hill: F32) -> Rgb { color.mix(haze, 0.06 + hill * 0.21) }

fn in_season(green: Rgb, scene: Scene) -> Rgb {
  green.mix(hay * (green.g * 2.2), scene.season.autumn() * 0.5).mix(snow, scene.season.frost * 0.22)
}

fn landscape(at: Vec2, scene: Scene) -> Rgb {
  var color = if at.y > 0.12 { sky(at, scene) } else { haze }
  if at.y > 0.35 { return color }
  fields = mottle(at * vec2(5, 60))
  for k in reverse 0..hill_count {
    below = ridge(F32(k), at.x) - at.y
    green = pasture.mix(turf, saturate(below * 3.2 + fields * 0.5 - 0.12))
    color = color.mix(
      in_haze(in_season(green, scene), F32(k) - smoothstep(0.02, -0.05, at.y) * 0.28),
      smoothstep(0, 0.002, below),
    )
  }

  tree_shadow = smoothstep(1, 0.2, ((at - vec2(0.07, -0.012)) / vec2(0.32, 0.035)).length())
  color * (1 - tree_shadow * 0.45)
}

fn hill_of(tree_number: F32) -> F32 { 2 - floor((tree_number + 0.5) / trees_per_hill) }

// The woods come in clumps, and the nearest ones leave a clearing.
fn distant_tree_quad(number: F32, scale: F32) -> Quad {
  (hill, x) = (hill_of(number), chance(number, 0) * 3.6 - 1.8)
  clump = smoothstep(0.3, 0.5, noise(vec2(x * 5 + 20, hill * 3.1)))
  clearing = smoothstep(0.25, 0.5, abs(x) + hill * 0.2)
  size = (0.5 + chance(number, 1) * 0.6) * clump * clearing * 0.05 / (1 + hill * 1.3)
  center = vec2(x, ridge(hill, x) + size * 0.8 - chance(number, 2) * 0.006)
  Quad.square(center * scale, if clump * clearing > 0.4 { size * scale } else { 0 })
}

fn distant_tree_color(number: F32, uv: Vec2, scene: Scene) -> Rgba {
  (at, is_pine) = (uv * 2 - 1, chance(number, 3) < 0.3)
  rough = noise(at * 5 + number)
  cone = min((0.95 - at.y) * 0.26 - abs(at.x) - shading.fract(at.y * 3.5) * 0.07, at.y + 0.72)
  crown = if is_pine { cone } else { 0.58 + rough * 0.16 - (at + vec2(0, 0.08)).length() }
  stem = min(0.05 - abs(at.x), -at.y)
  broadleaf = pine_green
    .mix(pasture, 0.1 + chance(number, 4) * 0.5)
    .mix(russet.mix(hay, chance(number, 5)), scene.season.autumn() * 0.85)
  leaves = if is_pine { pine_green } else { broadleaf }
  lit = leaves * (0.62 + smoothstep(-0.3, 0.5, at.y - at.x + rough - 0.5) * 0.5)
  color = (if crown > 0 { lit } else { turf * 0.7 }).mix(snow, scene.season.frost * 0.18)
  in_haze(color, hill_of(number)).with_alpha(smoothstep(-0.02, 0.03, max(crown, stem)))
}

// Blades are thickest near the tree. Later ones stand lower in the picture, and so in front.
fn blade_quad(number: F32, scene: Scene) -> Quad {
  spread = chance(number, 0) * 2 - 1
  nearness = number / F32(blades.size)
  foot = vec2(spread * (2.2 + nearness * 4 + spread.powi(4) * 8), -0.04 - nearness.powi(3) * 1.2)
  lean = chance(number, 1) - 0.5 + sin(scene.time * 1.3 + foot.x * 0.9) * 0.16
  half = vec2(lean, 1) * (0.035 + chance(number, 2) * (0.05 + nearness * 0.04))
  Quad { center: foot + half, across: vec2(0.024, 0), down: half }
}

// A few blades carry a flower.
fn blade_color(number: F32, uv: Vec2, scene: Scene) -> Rgba {
  green = in_season(turf.mix(pasture, uv.y * 0.6 + chance(number, 3) * 0.45), scene)
  blade = smoothstep(-0.1, 0.1, (1 - uv.y) * 0.36 - abs(uv.x - 0.5)) * smoothstep(0, 0.25, uv.y)
  bloom = shading.step(0.94, chance(number, 4)) * (1 - scene.season.frost)
  flower = bloom * smoothstep(0.4, 0.3, vec2(uv.x - 0.5, (uv.y - 0.85) * 5).length())
  petals = if chance(number, 5) < 0.5 { sunlight } else { buttercup }
  green.mix(petals, flower).with_alpha(max(blade, flower))
}
