// Each species' colors.
import ../rules/species { Species }
import ../rules/tilt { Tilt }

// Hues are in degrees round the color wheel. `throat` has one for each tilt.
pub data Plumage { throat: [F64; 5], crown: F64, back: F64, breast_lightness: F64 }

pub table plumage_of(species: Species) -> Plumage {
  :bee    => Plumage { throat: [46.0, 20.0, 350.0, 322.0, 288.0], crown: 345.0, back: 188.0, breast_lightness: 76.0 }
  :ruby   => Plumage { throat: [54.0, 30.0, 8.0, 346.0, 320.0], crown: 128.0, back: 138.0, breast_lightness: 80.0 }
  :annas  => Plumage { throat: [42.0, 8.0, 334.0, 304.0, 272.0], crown: 328.0, back: 112.0, breast_lightness: 62.0 }
  :costas => Plumage { throat: [330.0, 296.0, 266.0, 224.0, 186.0], crown: 274.0, back: 124.0, breast_lightness: 78.0 }
  :fiery  => Plumage { throat: [352.0, 22.0, 48.0, 112.0, 190.0], crown: 218.0, back: 158.0, breast_lightness: 34.0 }
}

pub fn Plumage.hue_of(self, tilt: Tilt) -> F64 { @throat[tilt - 1] }
