// Turns posts into pieces of timber, cutting each around the opening that it meets.
import ./openings { Opening }
import ./posts { Post, Purpose }
import ./promises { has_entered_size, is_between_ends, is_in_hole, is_timber_or_hole }
import ./timber { Role, Section, Timber }
import ./wall { Wall }

table full_height_role(purpose: Purpose) -> Role {
  :common   => :stud
  :king     => :king
  :junction => :junction_stud
}

pub fn wall_section(wall: Wall, thickness: Int) -> Section {
  Section { depth: wall.sizes.depth, thickness, grade: wall.sizes.grade }
}

pub fn lintel(opening: Opening) -> Timber {
  Timber {
    role: :lintel,
    section: opening.lintel.map(row => Section {
      depth: row.depth,
      thickness: row.thickness,
      grade: row.grade,
    }),
    left: opening.lintel_left(),
    right: opening.lintel_right(),
    bottom: opening.head,
    top: opening.lintel_top,
  }
}

fn sill(wall: Wall, opening: Opening) -> Timber {
  Timber {
    role: :sill,
    section: wall_section(wall, wall.sizes.stud),
    left: opening.left,
    right: opening.right,
    bottom: opening.sill - wall.sizes.stud,
    top: opening.sill,
  }
}

spec fn interrupts(wall: Wall, opening: Opening, x: Int, y: Int) -> Bool {
  is_in_hole(opening, x, y)
    or lintel(opening).covers(x, y)
    or (opening.is_window and sill(wall, opening).covers(x, y))
}

spec fn is_whole(wall: Wall, timbers: [Timber], openings: [Opening], post: Post) -> Bool {
  every x in post.left..post.right {
    every y in wall.stud_bottom()..wall.stud_top() { is_timber_or_hole(timbers, openings, x, y) }
  }
}

spec fn is_accounted_for(wall: Wall, openings: [Opening], timber: Timber) -> Bool {
  is_between_ends(wall, timber)
    and (has_entered_size(wall, timber) or (any opening in openings { timber == lintel(opening) }))
}

// The lintels and sill trimmers, and every upright between the plates.
pub fn studwork(wall: Wall, openings: [Opening], posts: [Post]) -> List<Timber> {
  proved require every opening in openings { is_between_ends(wall, lintel(opening)) }
  proved require every post in posts {
    post.width() <= wall.sizes.stud and post.right <= wall.length
  }

  claim every post in posts { is_whole(wall, result, openings, post) }
  claim every opening in openings { result.has(lintel(opening)) }
  claim every opening in openings {
    if opening.is_window { result.has(sill(wall, opening)) }
  }

  claim every timber in result { is_accounted_for(wall, openings, timber) }

  var timbers = lintels_and_sills(wall, openings)
  for at, post in posts {
    invariant every opening in openings { timbers.has(lintel(opening)) }
    invariant every opening in openings {
      if opening.is_window { timbers.has(sill(wall, opening)) }
    }

    // The lintels and sills went in first, so they fill what a post's own pieces leave out.
    invariant every done in posts[..at] { is_whole(wall, timbers, openings, done) }

    timbers.append(pieces(wall, openings, post))
  }

  timbers
}

fn lintels_and_sills(wall: Wall, openings: [Opening]) -> List<Timber> {
  proved require every opening in openings { is_between_ends(wall, lintel(opening)) }
  claim every opening in openings { result.has(lintel(opening)) }
  claim every opening in openings {
    if opening.is_window { result.has(sill(wall, opening)) }
  }

  claim every timber in result { is_accounted_for(wall, openings, timber) }

  var timbers = List<Timber>()
  for opening in openings {
    timbers.push(lintel(opening))
    if opening.is_window { timbers.push(sill(wall, opening)) }
  }

  timbers
}

fn pieces(wall: Wall, openings: [Opening], post: Post) -> List<Timber> {
  proved require post.width() <= wall.sizes.stud and post.right <= wall.length
  claim every timber in result {
    has_entered_size(wall, timber) and is_between_ends(wall, timber)
  }

  claim every x in post.left..post.right {
    every y in wall.stud_bottom()..wall.stud_top() {
      (any timber in result { timber.covers(x, y) })
        or (any opening in openings { interrupts(wall, opening, x, y) })
    }
  }

  (bottom, top) = (wall.stud_bottom(), wall.stud_top())
  above =
    openings.first_where(it => it.lintel_left() <= post.left and post.right <= it.lintel_right())
  opening = above else return [piece(wall, post, full_height_role(post.purpose), bottom, top)]

  var timbers = List<Timber>()
  under_sill = opening.sill - wall.sizes.stud
  if post.left < opening.left or post.right > opening.right {
    timbers.push(piece(wall, post, :jamb, bottom, opening.head))
  } else if opening.is_window and bottom < under_sill {
    timbers.push(piece(wall, post, :sill_stud, bottom, under_sill))
  }

  if opening.lintel_top < top {
    timbers.push(piece(wall, post, :jack, opening.lintel_top, top))
  }

  timbers
}

fn piece(wall: Wall, post: Post, role: Role, bottom: Int, top: Int) -> Timber {
  Timber {
    role: if post.width() < wall.sizes.stud { :packer } else { role },
    section: wall_section(wall, post.width()),
    left: post.left,
    right: post.right,
    bottom,
    top,
  }
}
