// Each town is named for its color. None is near gold, which is kept for sparks.
import shading { Rgb, srgb }

pub table Hue | title: Str | hex: u32 | css: Literal {
  coral       | "Coral"    | 0xff5f73 | "#ff5f73"
  sky         | "Sky"      | 0x47a8ff | "#47a8ff"
  lime        | "Lime"     | 0xa6e34a | "#a6e34a"
  aqua        | "Aqua"     | 0x2fdcd0 | "#2fdcd0"
  orchid      | "Orchid"   | 0xf56fdc | "#f56fdc"
  violet      | "Violet"   | 0x9c82ff | "#9c82ff"
  fern        | "Fern"     | 0x36cf72 | "#36cf72"
  pearl       | "Pearl"    | 0xc9d3ea | "#c9d3ea"
}

const lights: List<Rgb> = Hue.all.map(hue => srgb(hue.hex))

pub const spark: Rgb = srgb(0xffb238)
pub const well: Rgb = srgb(0x0a1024)

pub fn hue_of(town: Size) -> Hue { Hue.all[town] }

pub fn color_of(town: Size) -> Rgb { lights[town] }
