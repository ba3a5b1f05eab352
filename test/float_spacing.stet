// Tries `floats_are_spaced`, of core/proofs/rounding.stet, on every F32 that it's about. The proofs
// of the quick search rest on it.

import ../core/tree

fn main() {
  for bits in tree.least_spaced.bits()..=tree.greatest_spaced.bits() {
    value = F32.from_bits(bits)
    if not tree.is_spaced(value) { panic("{value} is too close to the next F32s") }
  }

  Console.print("every F32 is spaced: ok")
}
