// The puff of dust where a limb has just come off.
import gpu
import graphics { RenderPass }
import shading { Quad, Vec2, direction, exp, smoothstep, srgb, vec2 }
import ./bough { Bough }
import ./paint { chance }

const dust = srgb(0xf8dca0)

pub fn draw(edit pass: RenderPass, falling: [Bough]) {
  pass.draw_quads(
    gpu.Buffer.of(falling.flat_map(it => List.filled_by(60, k => speck(it, F32(k))))),
    :alpha,
    quad => quad,
    (pixel, _) => dust.with_alpha(smoothstep(0.5, 0.35, (pixel.uv - 0.5).length())),
  )
}

fn speck(it: Bough, number: F32) -> Quad {
  seconds = it.falling_for
  thrown =
    (direction(chance(number, 0) * 6.283) * chance(number, 1) + vec2(it.side, 0.3) * 0.6) * 0.45
  at = it.center_at(it.bark) + thrown * (1 - exp(-seconds * 5)) - vec2(0, seconds * seconds * 0.7)
  Quad.square(at, (0.008 + chance(number, 2) * 0.014) * smoothstep(1.3, 0.4, seconds))
}
