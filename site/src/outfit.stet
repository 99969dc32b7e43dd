// What people wear to the festival.
import random
import shading { Rgb, srgb }

// A gaung baung is a silk head wrap, with one end left standing out.
pub type Headwear = bare | gaung_baung | jasmine_bun

// A longyi is the wrapped skirt that both men and women wear, and thanaka is a pale paste for the
// cheeks.
pub data Outfit {
  shirt: Rgb,
  longyi: Rgb,
  skin: Rgb,
  crown: Rgb,
  headwear: Headwear,
  has_thanaka: Bool,
}

const shirts: [u32; _] = [
  0xe8e0d0, 0xe8e0d0, 0xd8e0e8, 0xe86a92, 0xe8b030, 0x30a8a0, 0x9a70d0, 0xe06a30, 0x5a94dc,
  0xc42c48, 0xe8a8b0,
]

const longyis: [u32; _] = [0x8c1c38, 0x184c78, 0x542878, 0xa84814, 0x145c60, 0xa02470, 0x2c3080]
const skins: [u32; _] = [0xc08a60, 0xb07850, 0x9c6844, 0xcc9a70]
const silks: [u32; _] = [0xe890b0, 0xe8c860, 0xe0d8c8]
const black_hair = 0x201a1e
const gray_hair = 0x909098

const team_colors: [u32; 7] = [0x0c8c9c, 0xc42448, 0x3058c8, 0x2c9448, 0x8c3cb8, 0xdc5094, 0xdc6414]

pub const visitors = Outfit {
  shirt: srgb(shirts[0]),
  longyi: srgb(longyis[4]),
  skin: srgb(skins[0]),
  crown: srgb(black_hair),
  headwear: :bare,
  has_thanaka: true,
}

fn pick(colors: [u32], edit rng: random.Rng) -> Rgb { srgb(colors[rng.below(colors.size)]) }

pub fn for_guest(edit rng: random.Rng) -> Outfit {
  headwear: Headwear = if rng.chance(0.48) {
    :jasmine_bun
  } else if rng.chance(0.25) {
    :gaung_baung
  } else {
    :bare
  }

  hair = srgb(if rng.chance(0.1) { gray_hair } else { black_hair })
  Outfit {
    shirt: pick(shirts, edit rng),
    longyi: pick(longyis, edit rng),
    skin: pick(skins, edit rng),
    crown: if headwear == :gaung_baung { pick(silks, edit rng) } else { hair },
    headwear,
    has_thanaka: rng.chance(0.65),
  }
}

// A team's cooks all wear its color.
pub fn for_cook(team: Size, edit rng: random.Rng) -> Outfit {
  Outfit { ..for_guest(edit rng), shirt: srgb(team_colors[team]), has_thanaka: true }
}

pub fn for_head_cook(team: Size, edit rng: random.Rng) -> Outfit {
  Outfit { ..for_cook(team, edit rng), crown: srgb(gray_hair), headwear: :jasmine_bun }
}
