// The limbs' wood, as the section shows it, and the way that it bends the trunk's grain.
import gpu
import graphics { RenderPass }
import shading { Quad, Rgb, Rgba, Vec2, abs, exp, floor, mix, noise, smoothstep, srgb, vec2 }
import ../rules/limb { Limb }
import ./bough { Bough }
import ./grain
import ./paint { Scene }
import ./rings { meters, widening }

const samples_per_limb = 64
const sample_spacing = 8

// How far past the bark a limb is shown cut open.
const opened_length: F32 = 0.75

const live_wood = srgb(0xac8066)
const dead_wood = srgb(0x705442)
const trapped_bark = srgb(0x1c1210)

// `profiles` has a row for each limb, of the radius that it had where the trunk buried it.
pub data Knots { boughs: gpu.Buffer<Bough>, profiles: gpu.Buffer<F32> }

pub fn profile(branch: Limb) -> List<F32> {
  List.filled_by(samples_per_limb, k => buried_radius(branch, k * sample_spacing))
}

fn buried_radius(branch: Limb, reach: Int) -> F32 {
  var before: F32 = 0.003
  for collar in branch.collars {
    if reach < collar.to {
      through = F32(reach - collar.from) / F32(collar.to - collar.from)
      return mix(before, meters(collar.radius), through)
    }

    before = meters(collar.radius)
  }

  before
}

fn Knots.radius_of(self, it: Bough, reach: F32) -> F32 {
  sample = shading.clamp(reach / widening * (1000 / sample_spacing), 0, samples_per_limb - 2)
  cell = (it.number * samples_per_limb + floor(sample)).to_int_clamped(0, 1_000_000)
  min(mix(@profiles.items()[cell], @profiles.items()[cell + 1], sample - floor(sample)), it.radius)
}

// How far the limbs have pushed the grain outward here. It sweeps out to join a living limb, only
// presses against a dead one, and straightens slowly once it has closed over a stub.
pub fn Knots.swelling(self, at: Vec2) -> F32 {
  var total: F32 = 0
  for it in @boughs.items() {
    reach = at.x * it.side
    off_center = abs(at.y - it.foot - min(reach, it.end + 0.15) * it.slope)
    if reach < 0 or off_center > 0.6 { continue }
    radius = @radius_of(it, reach)
    gap = vec2(max(reach - it.end, 0) * 0.42, off_center).length() - radius
    nearness = exp(-(gap + shading.sqrt(gap * gap + 0.0003)) / (radius * 2.2 + 0.04))
    grip = mix(1.35, 1.1, smoothstep(-0.1, 0.06, reach - it.tight_to))
    total += radius * grip * nearness * smoothstep(0.6, 0.3, off_center)
  }

  total
}

pub fn Knots.draw(self, edit pass: RenderPass, scene: Scene) {
  pass.draw_quads(
    @boughs,
    :alpha,
    it => Quad.stroke(
      it.center_at(0),
      it.center_at(min(it.end, it.bark + opened_length)),
      it.radius + 0.12,
    ),
    (pixel, it) => @color_at(pixel.position_2d(), it, scene),
  )
}

// How much of a limb's width is cut open at this reach. The cut tapers away outside the trunk.
fn opening(it: Bough, reach: F32) -> F32 {
  if it.is_stub() { return 1 }
  length = shading.clamp((it.end - it.bark) / 2, 0.01, opened_length)
  1 - shading.saturate((reach - it.bark) / length).powi(2)
}

fn Knots.color_at(self, at: Vec2, it: Bough, scene: Scene) -> Rgba? {
  reach = at.x * it.side
  across = at.y - it.center_at(reach).y
  radius = @radius_of(it, reach) * opening(it, reach)
  if reach < 0 or radius < 0.0001 { return none }
  roughness = noise(at * 26) * radius * 0.16
  depth = min(radius - abs(across), it.end - reach - across * across / radius * 0.2) - roughness
  if depth < -scene.pixel { return none }
  limb_wood(it, vec2(reach, across), radius, depth, scene).with_alpha(scene.coverage(depth))
}

// x runs along the limb and y across it. Its own sleeves of wood spread apart as it thickens.
fn limb_wood(it: Bough, at: Vec2, radius: F32, depth: F32, scene: Scene) -> Rgb {
  sleeves = abs(at.y) * (55 + 1.6 / radius) + noise(at * vec2(7, 20)) * 0.5
  blur = scene.pixel * 80
  figure = grain.wood(sleeves, 99, blur) * grain.fibers(vec2(at.y, at.x), scene.pixel) * 1.45
  heart = live_wood * figure * mix(0.72, 1.1, smoothstep(0, 0.02, depth))
  sappiness = smoothstep(-0.2, 0.3, at.x - it.bark) * 0.6 * it.vitality
  tight = heart.mix(grain.wood(sleeves, 0, blur), sappiness)
  rind = scene.coverage(0.008 + radius * 0.08 - depth)
  loose = (dead_wood * figure.g * 1.6).mix(trapped_bark, rind)
  ragged = (noise(vec2(0, at.y * 120)) - 0.5) * 0.025
  tight.mix(loose, smoothstep(-0.012, 0.012, at.x - it.tight_to + ragged))
}
