// The village's glasses: which sill each stands on, and how much water is left in it.
import ./tremors { TimingError }
import ./valley { Sill }

pub const full = 1200

// The claim of `error_at` spells these out on purpose, so that a slip here fails its proof.
pub const fresh_error = 70
pub const low_error = 140
const low_mark = full / 3

pub type Water = Int where 0 <= it <= full

// `water` has an entry for each sill, which is none if there's no glass on it.
pub type Glasses { water: List<Water?>, pub readonly in_hand: Size, pub readonly owned: Size }
  where water.size == Sill.all.size
  // Every glass is either in hand or on one sill.
  claim @in_hand + @water.count(level => level is not none) == @owned

pub fn Glasses.new(owned: Size) -> Glasses {
  Glasses { water: Sill.all.map(_ => none), in_hand: owned, owned }
}

pub fn Glasses.receive(edit self, count: Size) {
  claim @owned == old @owned + count
  claim every sill: Sill { @water_at(sill) == (old self).water_at(sill) }

  @in_hand += count
  @owned += count
}

pub fn Glasses.water_at(self, sill: Sill) -> Water? { @water[Int(sill)] }

spec fn Glasses.differs_only_at(self, sill: Sill, before: Glasses) -> Bool {
  every other: Sill { other == sill or @water_at(other) == before.water_at(other) }
}

// The timing error of the glass on this sill, or none if nothing there can tremble.
pub fn Glasses.error_at(self, sill: Sill) -> TimingError? {
  claim (result is not none) == (@water_at(sill) is some(level) and level > 0)
  claim if @water_at(sill) is some(level) and level > 0 {
    result == if 3 * level <= full { 140 } else { 70 }
  }

  match try @water_at(sill) {
    0 => none
    level if level <= low_mark => low_error
    else => fresh_error
  }
}

// Tops up the sill's glass, or sets a full one there. Returns false if there's none to set.
pub fn Glasses.fill(edit self, sill: Sill) -> Bool {
  claim @owned == old @owned
  claim result == ((old self).water_at(sill) is not none or old @in_hand > 0)
  claim if result { @water_at(sill) == full } else { self == old self }
  claim @differs_only_at(sill, old self)

  if @water_at(sill) is none {
    if @in_hand == 0 { return false }
    @in_hand -= 1
  }

  @water[Int(sill)] = full
  true
}

// Takes the sill's glass in hand. Returns false if there isn't one.
pub fn Glasses.fetch(edit self, sill: Sill) -> Bool {
  claim @owned == old @owned and @water_at(sill) is none
  claim result == ((old self).water_at(sill) is not none)
  claim @differs_only_at(sill, old self)

  if @water_at(sill) is none { return false }
  @water[Int(sill)] = none
  @in_hand += 1
  true
}

pub fn Glasses.evaporate(edit self, sill: Sill, amount: Water) {
  claim @owned == old @owned and @in_hand == old @in_hand
  claim @differs_only_at(sill, old self)

  if @water_at(sill) is some(level) { @water[Int(sill)] = max(level - amount, 0) }
}
