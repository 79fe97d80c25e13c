// What a seed settles in advance: where its tree will branch, and each year's weather. Pruning
// changes neither, so two ways of tending the same tree can be compared fairly.
import random
import ./limb { Bud, Side }

// The buds along a stem of this height, from the bottom up. They mostly alternate sides.
pub fn buds(seed: u32, height: Size) -> List<Bud> {
  // So no seed gives a bud too little vigor.
  claim never panics

  var rng = random.new(seed), found = List<Bud>()
  var at = 500 + rng.below(200), is_left = rng.chance(0.5)
  while at < height {
    found.push(Bud {
      height: at,
      side: if is_left { Side.left } else { Side.right },
      rise: 60 + at / 70 + rng.below(55),
      vigor: min(8 + at / 36, 165) * (80 + rng.below(40)) / 100,
    })

    at += 160 + rng.below(200)
    is_left = is_left != rng.chance(0.92)
  }

  found
}

// The percentage of its usual leaves that a limb opens in this year.
pub fn weather(seed: u32, year: Size) -> Size {
  claim result >= limb.worst_weather

  var rng = random.stream(seed, year)
  limb.worst_weather + rng.below(50)
}
