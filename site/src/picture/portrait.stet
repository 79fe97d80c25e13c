// The whole tree at one moment, ready to draw.
import gpu
import graphics { RenderPass }
import shading { Vec2, mix, vec2 }
import ../rules/tree { Tree }
import ./bough { Bough }
import ./branches
import ./foliage
import ./knots { Knots }
import ./paint { Scene }
import ./rings { Rings, meters }
import ./trunk

// What's buried in a tree. It only changes once a year, so it's worked out apart from the rest.
pub data History { outlines: List<F32>, profiles: List<F32> }

pub fn History.of(grown: Tree) -> History {
  History { outlines: rings.outlines(grown), profiles: grown.limbs.flat_map(knots.profile) }
}

// `to_come` is how much of this year's growth hasn't appeared yet.
pub fn boughs_of(grown: Tree, to_come: F32, time: F32) -> List<Bough> {
  List.filled_by(grown.limbs.size, k => Bough.of(grown.limbs[k], k, to_come, time))
}

pub fn height_of(grown: Tree, to_come: F32) -> F32 {
  height_before = grown.rings.get(grown.age() - 2)?.height else 0
  mix(meters(grown.height), meters(height_before), to_come)
}

pub type Portrait { pub readonly rings: Rings, knots: Knots, crown: List<Bough>, size: Vec2 }

pub fn Portrait.new(
  grown: Tree,
  history: History,
  limbs: [Bough],
  to_come: F32,
  is_felled: Bool,
) -> Portrait {
  boughs = limbs.map(it => if is_felled { it.trimmed() } else { it })
  height = height_of(grown, to_come)
  Portrait {
    rings: Rings(history.outlines, F32(grown.age()) - to_come),
    knots: Knots { boughs: gpu.Buffer.of(boughs), profiles: gpu.Buffer.of(history.profiles) },
    crown: if is_felled { boughs } else { boughs + [Bough.leader(height, tree.leader_leaves)] },
    size: vec2(meters(grown.radii()[0]) * 2 * rings.widening, height),
  }
}

// Thins out a limb, to show what the crown would look like without it.
pub fn Portrait.threaten(edit self, which: Size) { @crown[which].opacity = 0.45 }

pub fn Portrait.add_falling(edit self, falling: [Bough]) { @crown.extend(falling) }

pub fn Portrait.draw_crown(self, edit pass: RenderPass, scene: Scene) {
  foliage.draw(edit pass, scene, @crown, :behind)
  branches.draw(edit pass, scene, @crown)
  foliage.draw(edit pass, scene, @crown, :in_front)
}

pub fn Portrait.draw_section(self, edit pass: RenderPass, scene: Scene) {
  trunk.draw(edit pass, scene, @rings, @knots, @size)
  @knots.draw(edit pass, scene)
}
