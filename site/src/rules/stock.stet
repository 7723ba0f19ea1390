// The lengths that the yard sells, and what the saw takes out of them.
import json { Json }
import ./timber { Section }

pub type StockLength = Int where 600 <= it <= 20_000, "Enter 600 to 20000 mm."
pub type SawCut = Int where 0 <= it <= 10, "Enter 0 to 10 mm."

// They may be in any order, and a repeat counts once.
pub type StockLengths = List<StockLength>
  where it.size > 0 and Set.of(it).size <= 20, "Keep 1 to 20 lengths."

pub data Stock {
  lengths: StockLengths = [2400, 2700, 3000, 3600, 4200, 4800, 5400, 6000],
  // The sizes that are sold in other lengths, whether or not a wall uses them.
  own_lengths: Map<Section, StockLengths> = Map(),
  saw_cut: SawCut = 3,
}

pub Stock is Json

pub fn Stock.lengths_for(self, size: Section) -> StockLengths {
  claim if @own_lengths.get(size) is some(own) { result == own } else { result == @lengths }

  @own_lengths.get(size) else @lengths
}

pub fn Stock.longest(self, size: Section) -> StockLength {
  @lengths_for(size).max() else panic("there's always a length")
}
