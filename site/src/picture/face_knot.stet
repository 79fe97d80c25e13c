// A knot in a board's face, where the saw has gone across a limb.
import shading { Rgb, Vec2, abs, exp, noise, saturate, smoothstep, srgb, vec2 }
import ../rules/board { Knot }
import ./grain
import ./paint { chance }
import ./rings { meters }

const live_wood = srgb(0xdcc0ac)
const dead_wood = srgb(0xb0b8c8)
const trapped_bark = srgb(0x443024)
const stain = srgb(0xe0c4b0)

// x is measured from the middle of the board, and y from the ground.
pub data FaceKnot { center: Vec2, radius: F32, is_loose: Bool }

// The rules don't say where a knot lies across its board, so this scatters them.
pub fn FaceKnot.of(knot: Knot, board_width: F32) -> FaceKnot {
  radius = max(meters(knot.radius), 0.008)
  across = (chance(F32(knot.height), 0) - 0.5) * max(board_width * 0.7 - radius * 2, 0)
  FaceKnot { center: vec2(across, meters(knot.height)), radius, is_loose: knot.grip == :loose }
}

// How far the rings have been pushed toward the viewer here, which parts the grain around the knot.
pub fn FaceKnot.swelling(self, at: Vec2) -> F32 {
  distance = ((at - @center) * vec2(1.2, 0.62)).length() / @radius
  @radius * 0.9 * exp(-distance * 0.8)
}

// A tight knot is one piece with the wood around it. A loose one is gray, and is ringed by its
// bark.
pub fn FaceKnot.over(self, wood: Rgb, at: Vec2, pixel: F32) -> Rgb {
  offset = (at - @center) * vec2(1.25, 1) / @radius
  if offset.length() > 3 { return wood }

  distance = offset.length() * (0.93 + noise(offset * 1.3 + @center.y * 40) * 0.18)
  blur = pixel / @radius
  figure = grain.wood(distance * (2.5 + @radius * 45), 99, blur * 5)
  split = offset.rotate(shading.direction(@center.y * 90))
  crack = saturate((0.05 * (0.75 - distance) - abs(split.y + abs(split.x) * 0.3)) / blur + 0.3)
  inside = (figure * (if @is_loose { dead_wood } else { live_wood })).mix(
    trapped_bark,
    crack * smoothstep(0.8, 0.6, distance),
  )
  color = wood
    .mix(wood * stain, smoothstep(1.9, 0.8, distance))
    .mix(inside, smoothstep(1.05 + blur, 0.95, distance))
  if not @is_loose { return color }
  color.mix(trapped_bark, saturate((0.1 - abs(distance - 0.98)) / blur + 0.6))
}
