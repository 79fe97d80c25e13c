// Leaves and blossom. Every leaf that the rules count is drawn.
import gpu
import graphics { RenderPass }
import shading { Quad, Rgba, Vec2, abs, cos, direction, saturate, sin, smoothstep, srgb, vec2 }
import ./bough { Bough }
import ./paint { Scene, chance }

const petal_white = srgb(0xfff6f2)
const petal_pink = srgb(0xf4b4c4)
const stamens = srgb(0xd0607c)

// Half of the leaves are drawn behind the branches, and are darker.
pub type Layer = behind | in_front

// `on` is its limb's place in the list that's drawn, and `seed` makes it differ from other leaves.
data Leaf { on: u32, twig: F32, seed: F32, depth: F32, light: F32, opacity: F32 }

pub fn draw(edit pass: RenderPass, scene: Scene, boughs: [Bough], layer: Layer) {
  (limbs, leaves) = (gpu.Buffer.of(boughs), gpu.Buffer.of(leaves_of(boughs, layer)))
  pass.draw_quads(
    leaves,
    :alpha,
    leaf => leaf.quad(limbs.items()[leaf.on], scene),
    (pixel, leaf) => leaf.color_at(pixel.uv, scene),
  )
  pass.draw_quads(
    leaves,
    :alpha,
    leaf => leaf.flower_quad(limbs.items()[leaf.on], scene),
    (pixel, leaf) => leaf.flower_color_at(pixel.uv),
  )
}

fn leaves_of(boughs: [Bough], layer: Layer) -> List<Leaf> {
  var leaves = List<Leaf>()
  depth: F32 = if layer == :behind { 1 } else { 0 }
  for on, it in boughs {
    light = shading.mix(it.light * 0.6 + 0.12, it.light * 0.3, depth)
    for k in Int(layer)..it.leaves.to_int_clamped(0, 10_000) by 2 {
      twig = F32(k / 2 % bough.twig_count)
      leaves.push(Leaf {
        on: u32(on),
        twig,
        seed: it.number * 1000 + F32(k),
        depth,
        light,
        opacity: it.opacity,
      })
    }
  }

  leaves
}

fn Leaf.stalk(self, it: Bough) -> Vec2 {
  (from, to) = it.twig(@twig)
  scatter = direction(chance(@seed, 0) * 6.283) * (chance(@seed, 1) * it.length() * 0.085)
  on_twig = from.mix(to, 1.05 - chance(@seed, 2).powi(2) * 0.8) + scatter

  // A large limb also reaches around behind the trunk, which closes the middle of the crown.
  around = @depth * chance(@seed, 12).powi(2) * smoothstep(0.7, 1.8, it.length())
    * smoothstep(0.3, 0.6, it.light)
  on_twig - vec2(it.side * it.end * 0.8, 0) * around
}

fn leaf_size(it: Bough) -> F32 { min(0.052 + it.length() * 0.021, it.length() * 0.4) }

// In autumn each leaf lets go at its own moment, and blows away.
fn Leaf.quad(self, it: Bough, scene: Scene) -> Quad {
  flight = saturate((scene.season.fallen - chance(@seed, 3) * 0.5) * 2)
  blown = vec2(flight * (0.3 + chance(@seed, 4) * 0.7), -flight * flight * 0.9)
  flutter = sin(scene.time * 2.6 + chance(@seed, 5) * 40) * 0.14 + flight * 3
  opened = smoothstep(0, 0.6, scene.season.unfurled - chance(@seed, 6) * 0.4)
  size = leaf_size(it) * (0.75 + chance(@seed, 7) * 0.5) * opened * smoothstep(1, 0.6, flight)
  outward = direction(chance(@seed, 0) * 6.283 + flutter) + vec2(it.side * 0.45, -0.3)
  half = outward.normalize_or_zero() * size
  Quad { center: @stalk(it) + blown + half, across: half, down: half.perpendicular() * 0.52 }
}

fn Leaf.color_at(self, uv: Vec2, scene: Scene) -> Rgba {
  across = uv.y * 2 - 1
  half_width = uv.x * (1 - uv.x) * (4.9 - uv.x * 2.6)
  fold = smoothstep(-0.1, 0.1, across) * 0.1
  shade = saturate(@light * (0.3 + chance(@seed, 8)) + fold + shading.modulo(@twig, 3) * 0.05 - 0.1)
  (scene.season.leaf_color(shade) * (0.65 + @light * 0.7)).with_alpha(
    smoothstep(0, 0.16, half_width - abs(across)) * @opacity
  )
}

fn Leaf.flower_quad(self, it: Bough, scene: Scene) -> Quad {
  opened = smoothstep(0, 0.5, scene.season.blossom - chance(@seed, 9) * 0.7)
  size = leaf_size(it) * 1.35 * opened
  Quad.rectangle(@stalk(it), vec2(size, size), chance(@seed, 10) * 6.283)
}

fn Leaf.flower_color_at(self, uv: Vec2) -> Rgba {
  at = uv * 2 - 1
  edge = 0.62 + abs(cos(at.y.atan2(at.x + 0.0001) * 2.5)) * 0.36
  petal = petal_pink.mix(petal_white, saturate(@light * 1.2 + chance(@seed, 11) * 0.5 - 0.2))
  stamens.mix(petal, smoothstep(0.05, 0.35, at.length()))
    .with_alpha(smoothstep(0, 0.15, edge - at.length()) * @opacity)
}

test "the two layers together have every leaf, once" {
  boughs = [Bough.leader(1, 31)]
  leaves = leaves_of(boughs, :behind) + leaves_of(boughs, :in_front)
  expect leaves.size == 31 and Set.of(leaves.map(leaf => leaf.seed.bits())).size == 31
}
