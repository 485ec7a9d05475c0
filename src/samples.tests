// Random tables for tests.
import random
import ./request { Count }

// A table of at most `side` rows and columns, with many ties, zeros and ones.
pub fn random_counts(edit rng: random.Rng, side: Size) -> List<List<Count>> {
  palettes: List<List<Count>> = [
    [0, 1, 1, 2],
    [0, 0, 1, 2, 4, 5, 9],
    [0, 1, 3, 5, 6, 8, 12, 20, 50],
    [1, 2, 7, 7, 7, 9, 11, 30, 100, 1_000_000_000],
  ]
  palette = palettes[rng.below(palettes.size)]
  height = 1 + rng.below(side)
  width = 1 + rng.below(side)
  List.filled_by(height, _ => List.filled_by(width, _ => palette[rng.below(palette.size)]))
}
