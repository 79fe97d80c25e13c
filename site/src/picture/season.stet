// How the time of year colors things. A year's `phase` runs from 0 to 1, starting in early spring.
import shading { Rgb, smoothstep, srgb }

pub const midsummer: F32 = 0.45
pub const end_of_growth: F32 = 0.74

// How much of the year's wood has still to appear.
pub fn growth_to_come(phase: F32) -> F32 { smoothstep(end_of_growth, 0, phase) }

// Each of these runs from 0 to 1.
pub data Season { blossom: F32, unfurled: F32, turned: F32, fallen: F32, frost: F32 }
pub Season is vector

pub fn Season.at(phase: F32) -> Season {
  Season {
    blossom: smoothstep(0, 0.08, phase) * smoothstep(0.3, 0.17, phase),
    unfurled: smoothstep(0.06, 0.3, phase),
    turned: smoothstep(0.6, 0.8, phase),
    fallen: shading.saturate((phase - 0.74) / 0.26),
    frost: smoothstep(0.84, 1, phase) + smoothstep(0.14, 0, phase),
  }
}

// The same season, with `amount` of its difference from midsummer taken out.
pub fn Season.calmed(self, amount: F32) -> Season { self + (Season.at(midsummer) - self) * amount }

const deep_green = srgb(0x2c6238)
const fresh_green = srgb(0xa4c648)
const crimson = srgb(0xb83a22)
const gold = srgb(0xf4b63a)

// `shade` picks among the colors of the moment, from the darkest at 0 to the lightest at 1.
pub fn Season.leaf_color(self, shade: F32) -> Rgb {
  turned = smoothstep(0, 0.6, @turned - (1 - shade) * 0.4)
  deep_green.mix(fresh_green, shade).mix(crimson.mix(gold, shade), turned)
}

// How much of autumn shows in the landscape. Unlike `turned`, it fades before the year ends.
pub fn Season.autumn(self) -> F32 { @turned * (1 - @frost) }
