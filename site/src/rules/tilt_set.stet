// The tilts that one feather might have. The setter makes millions of these, so each is one byte.
import json { Json }
import ./tilt { Tilt, all_tilts }

type Bits = u8 where it < 32

pub type TiltSet { bits: Bits }
pub TiltSet is Json

pub const no_tilt = TiltSet { bits: 0 }
pub const any_tilt = TiltSet { bits: 31 }

table bit_of(tilt: Tilt) -> Bits {
  1 => 1
  2 => 2
  3 => 4
  4 => 8
  5 => 16
}

pub fn TiltSet.has(self, tilt: Tilt) -> Bool { (@bits & bit_of(tilt)) != 0 }

pub spec fn TiltSet.is_within(self, other: TiltSet) -> Bool {
  every tilt: Tilt { not @has(tilt) or other.has(tilt) }
}

pub fn TiltSet.of(tilts: [Tilt]) -> TiltSet { any_tilt.filter(tilt => tilts.has(tilt)) }

pub fn TiltSet.filter(self, keeps: pure fn(Tilt) -> Bool) -> TiltSet {
  claim every tilt: Tilt { result.has(tilt) == (@has(tilt) and keeps(tilt)) }

  var bits: Bits = 0
  for tilt in 1..6 {
    invariant every other: Tilt {
      TiltSet { bits }.has(other) == (other < tilt and @has(other) and keeps(other))
    }

    if @has(tilt) and keeps(tilt) { bits |= bit_of(tilt) }
  }

  TiltSet { bits }
}

pub fn TiltSet.any(self, passes: pure fn(Tilt) -> Bool) -> Bool {
  claim result == any tilt: Tilt { @has(tilt) and passes(tilt) }

  @filter(passes) != no_tilt
}

pub fn TiltSet.tilts(self) -> List<Tilt> { all_tilts.filter(tilt => @has(tilt)) }

pub fn TiltSet.size(self) -> Size {
  claim result == @one_for(1) + @one_for(2) + @one_for(3) + @one_for(4) + @one_for(5)

  all_tilts.count(tilt => @has(tilt))
}

spec fn TiltSet.one_for(self, tilt: Tilt) -> Int {
  if @has(tilt) { 1 } else { 0 }
}

pub fn TiltSet.is_only(self, tilt: Tilt) -> Bool {
  claim result == every other: Tilt { @has(other) == (other == tilt) }

  @bits == bit_of(tilt)
}
