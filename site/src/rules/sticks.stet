// Shares pieces out among sticks, as a builder would by hand.
import ./pieces { Piece }
import ./stock { SawCut, Stock }
import ./timber { Section }

// `used` is how far along it the saw has got, after the cut that follows its last piece.
pub data Stick { size: Section, length: Int, pieces: List<Piece>, used: Int }

// A piece that ends flush with its stick needs no last cut, and leaves nothing.
pub fn Stick.offcut(self) -> Int { max(@length - @used, 0) }

// The length of the pieces, with a saw cut between each two.
spec fn span(pieces: [Piece], saw_cut: SawCut) -> Int {
  pieces.sum(it => it.cut.length) + saw_cut * (pieces.size - 1)
}

// Whether a stick is a stock length for its size, and holds its pieces, which are all of that size.
pub spec fn Stick.is_sound(self, stock: Stock) -> Bool {
  (any length in stock.lengths_for(@size) { length == @length })
    and span(@pieces, stock.saw_cut) <= @length
    and @used == span(@pieces, stock.saw_cut) + stock.saw_cut
    and @pieces.size > 0
    and (every piece in @pieces { piece.size == @size })
}

// Whether no shorter stock length would do.
pub spec fn Stick.is_shortest(self, stock: Stock) -> Bool {
  every length in stock.lengths_for(@size) {
    length >= @length or length < span(@pieces, stock.saw_cut)
  }
}

pub spec fn times_cut(sticks: [Stick], piece: Piece) -> Int {
  sticks.sum(stick => stick.pieces.count(it => it == piece))
}

// Whether a piece has a size, and some stock length of that size is long enough for it.
pub fn can_be_cut(piece: Piece, stock: Stock) -> Bool {
  piece.size is some(size) and stock.lengths_for(size).any(length => length >= piece.cut.length)
}

// Each piece in turn goes in the first stick of its size that has room, or else starts another.
pub fn sticks_for(pieces: [Piece], stock: Stock) -> List<Stick> {
  proved require every piece in pieces { can_be_cut(piece, stock) }
  claim every piece: Piece { times_cut(result, piece) == pieces.count(it => it == piece) }
  claim every stick in result { stick.is_sound(stock) and stick.is_shortest(stock) }
  claim every stick in result { pieces.any(it => it.size == stick.size) }

  var sticks = List<Stick>()
  for at, piece in pieces {
    invariant every done: Piece {
      times_cut(sticks, done) == pieces[..at].count(it => it == done)
    }

    invariant every stick in sticks { stick.is_sound(stock) }
    invariant every stick in sticks { pieces.any(it => it.size == stick.size) }

    size = piece.size else panic("a piece that can be cut has a size")
    used = piece.cut.length + stock.saw_cut
    room = sticks.find_where(it => it.used + piece.cut.length <= it.length and it.size == size)
    if room is some(index) {
      sticks[index].pieces.push(piece)
      sticks[index].used += used
    } else {
      sticks.push(Stick { size, length: stock.longest(size), pieces: [piece], used })
    }
  }

  sticks.map(stick => shortened(stick, stock))
}

fn shortened(stick: Stick, stock: Stock) -> Stick {
  proved require stick.is_sound(stock)
  claim result.is_sound(stock) and result.is_shortest(stock)
  claim identical(result, Stick { ..stick, length: result.length })

  long_enough = stock.lengths_for(stick.size).filter(it => it >= stick.used - stock.saw_cut)
  Stick { ..stick, length: long_enough.min() else panic("its own length holds its pieces") }
}
