// The mismatched glasses that a table is laid with.
import ./glass { Glass }
import ./shape { Shape }

// The cupboard's glasses come in pairs of about the same pitch. A ready-made table has one of each
// pair, and each bit of its setting says which.
const pairs = 9
pub const settings = 512
pub type Setting = Int where 0 <= it < settings

const balloon = Shape { stem: 84, depth: 128, belly: 84, waist: 62, rim: 44 }
const snifter = Shape { stem: 34, depth: 122, belly: 92, waist: 60, rim: 39 }
const goblet = Shape { stem: 58, depth: 112, belly: 62, waist: 50, rim: 52 }
const tulip = Shape { stem: 88, depth: 132, belly: 84, waist: 26, rim: 41 }
const claret = Shape { stem: 86, depth: 110, belly: 62, waist: 48, rim: 39 }
const bell = Shape { stem: 56, depth: 100, belly: 54, waist: 22, rim: 51 }
const coupe = Shape { stem: 92, depth: 54, belly: 46, waist: 58, rim: 55 }
const cone = Shape { stem: 98, depth: 76, belly: 9, waist: 35, rim: 55 }
const flute = Shape { stem: 76, depth: 150, belly: 34, waist: 31, rim: 27 }
const copita = Shape { stem: 52, depth: 88, belly: 52, waist: 34, rim: 29 }
const cordial = Shape { stem: 60, depth: 62, belly: 38, waist: 22, rim: 33 }

// The pairs go from low to high. The last three columns are those of a Glass.
pub table Piece  | label: Str       | shape: Shape | hue: Int | highest: Int | span: Int | capacity: Int {
  ruby_balloon   | "Ruby balloon"   | balloon      | 350      | 6950         | 560       | 240
  brandy_snifter | "Brandy snifter" | snifter      | 8        | 7040         | 600       | 260
  amber_goblet   | "Amber goblet"   | goblet       | 32       | 7345         | 520       | 210
  copper_balloon | "Copper balloon" | balloon      | 24       | 7260         | 500       | 230
  honey_tulip    | "Honey tulip"    | tulip        | 50       | 7560         | 540       | 200
  topaz_snifter  | "Topaz snifter"  | snifter      | 46       | 7640         | 580       | 220
  olive_bell     | "Olive bell"     | bell         | 88       | 7755         | 480       | 170
  lime_claret    | "Lime claret"    | claret       | 96       | 7735         | 500       | 180
  jade_claret    | "Jade claret"    | claret       | 150      | 7940         | 520       | 180
  forest_goblet  | "Forest goblet"  | goblet       | 140      | 7860         | 480       | 190
  teal_coupe     | "Teal coupe"     | coupe        | 182      | 8060         | 420       | 140
  aqua_tulip     | "Aqua tulip"     | tulip        | 186      | 8150         | 560       | 180
  cobalt_flute   | "Cobalt flute"   | flute        | 220      | 8350         | 620       | 150
  sky_bell       | "Sky bell"       | bell         | 212      | 8260         | 460       | 150
  violet_martini | "Violet martini" | cone         | 268      | 8545         | 460       | 120
  lilac_coupe    | "Lilac coupe"    | coupe        | 276      | 8460         | 420       | 130
  rose_cordial   | "Rose cordial"   | cordial      | 320      | 8840         | 500       | 90
  plum_sherry    | "Plum sherry"    | copita       | 310      | 8750         | 480       | 100
}

pub fn Piece.glass(self) -> Glass {
  Glass { highest: @highest, span: @span, capacity: @capacity }
}

pub fn ready_made(setting: Setting) -> List<Piece> {
  List.filled_by(pairs, pair => Piece.all[2 * pair + ((setting >> pair) & 1)])
}

pub fn glasses_of(pieces: [Piece]) -> List<Glass> {
  claim result == glassware(pieces)

  pieces.map(piece => piece.glass())
}

// The same, for proofs, which can't count on there being memory for a List.
pub spec fn glassware(pieces: [Piece]) -> [Glass] { pieces.map(piece => piece.glass()) }

pub spec fn are_different(pieces: [Piece]) -> Bool {
  every place, piece in pieces {
    every earlier in 0..place { pieces[earlier] != piece }
  }
}

// The same glasses, in the order that the cupboard keeps them.
pub fn in_order(pieces: [Piece]) -> List<Piece> {
  claim are_different(result)
  claim every piece: Piece { result.has(piece) == pieces.has(piece) }

  Piece.all.filter(piece => pieces.has(piece))
}
