// Values that the tests of several modules start from.
import ./glasses { Glasses }
import ./valley { Sill }

// A full glass on each of these sills.
pub fn glasses_on(sills: [Sill]) -> Glasses {
  var glasses = Glasses.new(sills.size)
  for sill in sills { _ = glasses.fill(sill) }
  glasses
}
