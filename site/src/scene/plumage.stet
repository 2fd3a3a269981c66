// Each species' colors.
import ../rules/species { Species }
import ../rules/tilt { Tilt }

// All but `breast` are hues, in degrees round the color wheel. `breast` is a lightness, in percent.
pub data Plumage { throat: [F64; 5], chin: F64, crown: F64, back: F64, breast: F64 }

pub table plumage_of(species: Species) -> Plumage {
  :bee    => Plumage { throat: [46, 20, 350, 322, 288], chin: 330, crown: 345, back: 188, breast: 76 }
  :ruby   => Plumage { throat: [50, 28, 6, 344, 318], chin: 338, crown: 136, back: 144, breast: 80 }
  :annas  => Plumage { throat: [42, 8, 334, 304, 272], chin: 315, crown: 328, back: 132, breast: 64 }
  :costas => Plumage { throat: [330, 296, 266, 218, 184], chin: 262, crown: 274, back: 146, breast: 78 }
  :fiery  => Plumage { throat: [344, 12, 34, 54, 136], chin: 205, crown: 222, back: 158, breast: 34 }
}

pub fn Plumage.hue_of(self, tilt: Tilt) -> F64 { @throat[tilt - 1] }

// The hues that stand for a species in the list of birds. The first three throats are much alike,
// so each of those has just the colors that mark it out.
pub table swatch_of(species: Species) -> [F64; 5] {
  :bee    => [46, 46, 46, 188, 188]
  :ruby   => [348, 348, 348, 348, 348]
  :annas  => [132, 300, 132, 300, 300]
  :costas => plumage_of(:costas).throat
  :fiery  => plumage_of(:fiery).throat
}
