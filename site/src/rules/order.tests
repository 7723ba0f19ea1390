import ./cutting { cutting_list }
import ./frame { Frame }
import ./job { example_job }
import ./sketches { Sketch }
import ./stock { SawCut, Stock, StockLength }
import ./wall { Sizes, Wall }

// A slow model of the plan, worded from README.md. It shares only the cutting lists.
data Wanted { wall: Int, item: Int, length: Int, size: Section?, rip: Int? }
data Bar { length: Int, pieces: List<Wanted>, offcut: Int }

fn wanted(job: Job) -> List<Wanted> {
  var found = List<Wanted>()
  for index, wall in job.walls {
    if not wall.is_ticked { continue }
    for at, line in cutting_list(Frame(wall, job.lintels).timbers) {
      var size = copy line.cut.section, rip: Int? = none
      if line.cut.role.label.lower_ascii().contains("pack")
          and edit size is some(section)
          and section.thickness < wall.sizes.stud {
        rip = section.thickness
        section.thickness = wall.sizes.stud
      }

      piece = Wanted { wall: index, item: at + 1, length: line.cut.length, size, rip }
      found.extend(List.filled(line.quantity, piece))
    }
  }

  found
}

fn sold_in(stock: Stock, size: Section) -> List<Int> {
  (stock.own_lengths.get(size) else stock.lengths).map(it => Int(it)).sorted()
}

fn by_hand(pieces: [Wanted], lengths: [Int], saw_cut: Int) -> List<Bar> {
  longest = lengths[lengths.size - 1]
  var piles = List<List<Wanted>>()
  for piece in pieces.filter(it => it.length <= longest).sorted_by(it => -it.length) {
    if not piles.any(pile => end_of(pile + [piece], saw_cut) <= longest) { piles.push([]) }
    first = piles.find_where(pile => end_of(pile + [piece], saw_cut) <= longest)
    piles[first else panic("an empty stick has room")].push(piece)
  }

  piles.map(pile => {
    end = end_of(pile, saw_cut)
    length = lengths.first_where(it => it >= end) else panic("the longest holds them")
    Bar { length, pieces: pile, offcut: max(length - end - saw_cut, 0) }
  })
}

fn end_of(pile: [Wanted], saw_cut: Int) -> Int {
  pile.sum(it => it.length) + (pile.size - 1) * saw_cut
}

fn as_wanted(it: Piece) -> Wanted {
  Wanted { wall: it.wall, item: it.item, length: it.cut.length, size: it.size, rip: it.rip() }
}

fn expect_as_by_hand(job: Job) {
  (order, pieces) = (Order(job), wanted(job))
  expect order.left_out.map(as_wanted) == pieces.filter(piece => {
    size = piece.size else return true
    sold_in(job.stock, size).all(it => it < piece.length)
  })

  expect Set.of(order.sizes) == Set.of(pieces.filter_map(it => copy it.size))
  for size in order.sizes {
    lengths = sold_in(job.stock, size)
    bars = by_hand(pieces.filter(it => it.size == size), lengths, job.stock.saw_cut)
    expect bars
      == order.rows(size)
        .map((stick, count) => List.filled(count, Bar {
          length: stick.length,
          pieces: stick.pieces.map(as_wanted),
          offcut: stick.offcut(),
        }))
        .flat_map(same => same)
    expect order.to_buy(size).map((length, count) => List.filled(count, length)).flat_map(it => it)
      == bars.map(it => it.length).sorted().reversed()
    expect order.millimetres(size) == bars.sum(it => it.length)
  }
}

test "the example is planned as it would be by hand, whatever the saw cut" {
  var job = example_job()
  job.stock.saw_cut = each(0..=10)
  expect_as_by_hand(job)
}

type Usual = Int where 600 <= it <= 7200

// The third wall has the first's timber, so that they share sticks and their pieces tie.
test "generated walls are planned as they would be by hand" (
  sketches: [Sketch; 2],
  is_left_unticked: [Bool; 2],
  lengths: [Usual; 3],
  own: [StockLength; 2],
  saw_cut: SawCut,
) {
  set_time_limit(5m)
  first = sketches[0].wall()
  walls: List<Wall> = [
    first,
    Wall { ..sketches[1].tight_wall(10, 40), is_ticked: not is_left_unticked[0] },
    Wall { ..first, length: min(first.length, 2500), is_ticked: not is_left_unticked[1] },
  ]

  var stock = Stock { lengths: [lengths[0], lengths[1], lengths[2]], saw_cut }
  plates = Section {
    depth: first.sizes.depth,
    thickness: first.sizes.plate,
    grade: first.sizes.grade,
  }

  stock.own_lengths[plates] = [own[0], own[1]]
  expect_as_by_hand(Job { name: "Sketches", walls, lintels: sketches[0].lintels(), stock })
}

test "walls of one name don't share a row, and ripping goes by each piece's own wall" {
  north = example_job().walls[0]
  thin = Wall { ..north, sizes: Sizes { stud: 35, depth: 85 } }
  job = Job {
    ..example_job(),
    walls: [north, north, thin, Wall { ..thin, sizes: Sizes { depth: 85 } }],
  }

  expect_as_by_hand(job)
  order = Order(job)
  expect order.rows(order.sizes[0]).map((stick, count) => (stick.pieces[0].wall, count))[..4]
    == [(0, 1), (0, 2), (1, 1), (1, 2)]
  packing = order.sticks.flat_map(it => it.pieces).filter(it => it.cut.section?.thickness == 40)
  expect Set.of(packing.map(it => (it.wall, it.rip()))) == Set.of([(2, none), (3, some(40))])
}
