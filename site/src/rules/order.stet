// The timber order and its saw plan. The claims here are the order's main promises.
import ./job { Job }
import ./pieces { Piece, quantity_needed, ticked_pieces }
import ./sticks { Stick, can_be_cut, sticks_for, times_cut }
import ./timber { Section }

// `sizes` has each size that the pieces need, even if none of them can be cut.
pub data Order { sizes: List<Section>, sticks: List<Stick>, left_out: List<Piece> }

// Whether a piece has no size, or is longer than every stock length for it.
spec fn is_beyond_stock(job: Job, piece: Piece) -> Bool {
  size = piece.size else return true
  every length in job.stock.lengths_for(size) { length < piece.cut.length }
}

pub fn Order.new(job: Job) -> Order {
  // Each piece of a ticked wall is on one stick or is left out, and nothing else is in either.
  claim every piece: Piece {
    times_cut(result.sticks, piece) + result.left_out.count(it => it == piece)
      == quantity_needed(job, piece)
  }

  // Nothing is left out that could have been bought.
  claim every piece in result.left_out { is_beyond_stock(job, piece) }

  // No stick runs out at the saw, and none is longer than it has to be.
  claim every stick in result.sticks { stick.is_sound(job.stock) and stick.is_shortest(job.stock) }

  // The page goes through the order size by size, so that mustn't miss a stick or meet one twice.
  claim every stick in result.sticks { result.sizes.count(it => it == stick.size) == 1 }

  pieces = ticked_pieces(job)
  longest_first = pieces.sorted_by(it => (-it.cut.length, it.wall, it.item))
  Order {
    sizes: sizes_of(longest_first),
    sticks: sticks_for(longest_first.filter(it => can_be_cut(it, job.stock)), job.stock),
    left_out: pieces.filter(it => not can_be_cut(it, job.stock)),
  }
}

fn sizes_of(pieces: [Piece]) -> List<Section> {
  claim every size: Section {
    result.count(it => it == size) == if pieces.any(it => it.size == size) { 1 } else { 0 }
  }

  var sizes = List<Section>()
  for piece in pieces {
    if piece.size is some(size) and not sizes.has(size) { sizes.push(size) }
  }

  sizes
}

// How many to buy of each of a size's stock lengths, longest first.
pub fn Order.to_buy(self, size: Section) -> Map<Int, Int> {
  claim every length: Int {
    (result.get(length) else 0) == @sticks.count(it => it.size == size and it.length == length)
  }

  tally(@sticks.filter(it => it.size == size).sorted_by(it => -it.length).map(it => it.length))
}

pub fn Order.millimetres(self, size: Section) -> Int {
  @sticks.sum(it => if it.size == size { it.length } else { 0 })
}

// A size's rows in the saw plan, with how many sticks are cut in each way.
pub fn Order.rows(self, size: Section) -> Map<Stick, Int> {
  claim every stick: Stick {
    (result.get(stick) else 0) == @sticks.count(it => it.size == size and it == stick)
  }

  tally(@sticks.filter(it => it.size == size))
}

// How many there are of each value, in the order in which they first come.
pub fn tally<T: Key + Copy + Owned>(values: [T]) -> Map<T, Int> {
  claim every value: T {
    (result.get(value) else 0) == values.count(it => it == value)
  }

  claim every _, count in result { count > 0 }

  var counts = Map<T, Int>()
  for value in values { counts.get_or_insert(value, 0) += 1 }

  counts
}
