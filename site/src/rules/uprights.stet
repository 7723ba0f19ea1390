// Turns posts into pieces of timber, cutting each around the opening that it meets.
import ./openings { Opening }
import ./posts { Post, Purpose }
import ./promises {
  are_gaps_packed, has_entered_size, is_between_ends, is_flat_packer_of, is_in_hole,
  is_timber_or_hole, is_too_short,
}
import ./timber { Role, Section, Timber }
import ./wall { Wall }

table full_height_role(purpose: Purpose) -> Role {
  :common   => :stud
  :king     => :king
  :junction => :junction_stud
}

pub fn lintel(opening: Opening) -> Timber {
  Timber {
    role: :lintel,
    section: opening.lintel.map(row => Section {
      depth: row.depth,
      thickness: row.thickness,
      grade: row.grade,
    }),
    left: opening.lintel_left(),
    right: opening.lintel_right(),
    bottom: opening.head,
    top: opening.lintel_top,
  }
}

fn sill(wall: Wall, opening: Opening) -> Timber {
  Timber {
    role: :sill,
    section: wall.section(wall.sizes.stud),
    left: opening.left,
    right: opening.right,
    bottom: opening.sill - wall.sizes.stud,
    top: opening.sill,
  }
}

// A shorter stud would split when it was nailed.
fn has_room_for_studs(wall: Wall, bottom: Int, top: Int) -> Bool { top - bottom > wall.sizes.stud }

// Fills the gap between a lintel or a sill trimmer and its plate, if that's too small for studs.
fn flat_packer(wall: Wall, beam: Timber) -> Timber? {
  (bottom, top) = if beam.role == :lintel {
    (beam.top, wall.stud_top())
  } else {
    (wall.stud_bottom(), beam.bottom)
  }

  if top <= bottom or has_room_for_studs(wall, bottom, top) { return none }
  Timber { ..beam, role: :flat_packer, section: wall.section(top - bottom), bottom, top }
}

spec fn covers_with_packer(wall: Wall, beam: Timber, x: Int, y: Int) -> Bool {
  beam.covers(x, y) or (flat_packer(wall, beam) is some(packer) and packer.covers(x, y))
}

spec fn interrupts(wall: Wall, opening: Opening, x: Int, y: Int) -> Bool {
  is_in_hole(opening, x, y)
    or covers_with_packer(wall, lintel(opening), x, y)
    or (opening.is_window and covers_with_packer(wall, sill(wall, opening), x, y))
}

spec fn has_with_packer(wall: Wall, timbers: [Timber], beam: Timber) -> Bool {
  timbers.has(beam) and (if flat_packer(wall, beam) is some(packer) { timbers.has(packer) })
}

spec fn has_lintel_and_sill(wall: Wall, timbers: [Timber], opening: Opening) -> Bool {
  has_with_packer(wall, timbers, lintel(opening))
    and (if opening.is_window { has_with_packer(wall, timbers, sill(wall, opening)) })
}

spec fn is_whole(wall: Wall, timbers: [Timber], openings: [Opening], post: Post) -> Bool {
  every x in post.left..post.right {
    every y in wall.stud_bottom()..wall.stud_top() { is_timber_or_hole(timbers, openings, x, y) }
  }
}

// What `Frame.new` has to know of each piece of studwork. Its claim about a bottom plate's joins is
// over all of a frame's timbers, so it has to know that none of these is a bottom plate.
spec fn is_accounted_for(wall: Wall, openings: [Opening], timber: Timber) -> Bool {
  is_between_ends(wall, timber)
    and timber.role != :bottom_plate
    and not is_too_short(wall, timber)
    and (has_entered_size(wall, timber) or (any opening in openings { timber == lintel(opening) }))
}

// The lintels and sill trimmers with their flat packers, and every upright between the plates.
pub fn studwork(wall: Wall, openings: [Opening], posts: [Post]) -> List<Timber> {
  proved require every opening in openings { is_between_ends(wall, lintel(opening)) }
  proved require every post in posts {
    post.width() <= wall.sizes.stud and post.right <= wall.length
  }

  claim every post in posts { is_whole(wall, result, openings, post) }
  claim every opening in openings { result.has(lintel(opening)) }
  claim every opening in openings {
    if opening.is_window { result.has(sill(wall, opening)) }
  }

  claim every timber in result { is_accounted_for(wall, openings, timber) }
  claim are_gaps_packed(wall, result)

  var timbers = lintels_and_sills(wall, openings)
  for at, post in posts {
    invariant every opening in openings { has_lintel_and_sill(wall, timbers, opening) }

    // The lintels and sills went in first, so they fill what a post's own pieces leave out.
    invariant every done in posts[..at] { is_whole(wall, timbers, openings, done) }

    timbers.append(pieces(wall, openings, post))
  }

  timbers
}

fn lintels_and_sills(wall: Wall, openings: [Opening]) -> List<Timber> {
  proved require every opening in openings { is_between_ends(wall, lintel(opening)) }
  claim every opening in openings { has_lintel_and_sill(wall, result, opening) }
  claim every timber in result { is_accounted_for(wall, openings, timber) }
  claim are_gaps_packed(wall, result)

  var beams = List<Timber>()
  for at, opening in openings {
    invariant every done in openings[..at] {
      beams.has(lintel(done)) and (if done.is_window { beams.has(sill(wall, done)) })
    }

    invariant every beam in beams {
      beam.role is :lintel | :sill and is_accounted_for(wall, openings, beam)
    }

    beams.push(lintel(opening))
    if opening.is_window { beams.push(sill(wall, opening)) }
  }

  packers = beams.filter_map(beam => flat_packer(wall, beam))
  prove every packer in packers {
    any beam in beams { is_flat_packer_of(wall, packer, beam) }
  }

  prove every beam in beams { has_with_packer(wall, beams + packers, beam) }

  beams + packers
}

fn pieces(wall: Wall, openings: [Opening], post: Post) -> List<Timber> {
  proved require post.width() <= wall.sizes.stud and post.right <= wall.length
  claim every timber in result {
    has_entered_size(wall, timber) and is_between_ends(wall, timber)
  }

  claim every timber in result { timber.role.is_upright and not is_too_short(wall, timber) }

  claim every x in post.left..post.right {
    every y in wall.stud_bottom()..wall.stud_top() {
      (any timber in result { timber.covers(x, y) })
        or (any opening in openings { interrupts(wall, opening, x, y) })
    }
  }

  (bottom, top) = (wall.stud_bottom(), wall.stud_top())
  above =
    openings.first_where(it => it.lintel_left() <= post.left and post.right <= it.lintel_right())
  opening = above else return [piece(wall, post, full_height_role(post.purpose), bottom, top)]

  var timbers = List<Timber>()
  under_sill = opening.sill - wall.sizes.stud
  if post.left < opening.left or post.right > opening.right {
    timbers.push(piece(wall, post, :jamb, bottom, opening.head))
  } else if opening.is_window and has_room_for_studs(wall, bottom, under_sill) {
    timbers.push(piece(wall, post, :sill_stud, bottom, under_sill))
  }

  if has_room_for_studs(wall, opening.lintel_top, top) {
    timbers.push(piece(wall, post, :jack, opening.lintel_top, top))
  }

  timbers
}

fn piece(wall: Wall, post: Post, role: Role, bottom: Int, top: Int) -> Timber {
  Timber {
    role: if post.width() < wall.sizes.stud { :packer } else { role },
    section: wall.section(post.width()),
    left: post.left,
    right: post.right,
    bottom,
    top,
  }
}
