// Where the uprights stand along a wall, seen from above. A post is a line of timber from plate to
// plate. Openings cut some posts into shorter pieces later, but never take one away.
import ./wall { Length, Spacing, Thickness }

pub type Purpose = common | king | junction

pub data Post { left: Int, right: Int, purpose: Purpose } where 0 <= left < right <= 20_000

pub fn Post.width(self) -> Int { @right - @left }

pub fn Post.covers(self, x: Int) -> Bool { @left <= x < @right }

pub type Row {
  pub readonly length: Length,
  pub readonly stud: Thickness,
  pub readonly posts: List<Post>,
}
  // The wall starts and ends with a whole stud.
  claim @posts.size >= 2 and @posts[0].left == 0 and @posts[@posts.size - 1].right == @length
  claim @posts[0].width() == @stud and @posts[@posts.size - 1].width() == @stud
  claim every post in @posts { post.width() <= @stud and post.right <= @length }
  // The posts are in order, and none overlaps another.
  claim every i in 1..@posts.size { @posts[i - 1].right <= @posts[i].left }
  // Packers are never side by side.
  claim every i in 1..@posts.size { @posts[i - 1].width() == @stud or @posts[i].width() == @stud }
  // A gap has a whole stud on each side, so a thin packer never does a stud's job.
  claim every i in 1..@posts.size {
    if @posts[i - 1].right < @posts[i].left {
      @posts[i - 1].width() == @stud and @posts[i].width() == @stud
    }
  }

pub fn Row.new(length: Length, stud: Thickness) -> Row {
  first = Post { left: 0, right: stud, purpose: :common }
  last = Post { left: length - stud, right: length, purpose: :common }
  Row { length, stud, posts: [first, last] }
}

pub fn Row.is_solid_at(self, x: Int) -> Bool { @posts.any(post => post.covers(x)) }

// No two studs with a gap between them are more than `spacing` apart, centre to centre.
pub spec fn Row.is_spaced(self, spacing: Int) -> Bool {
  every i in 1..@posts.size { @posts[i].left - @posts[i - 1].right + @stud <= spacing }
}

// In a row that's spaced, a stretch that's wider than the gap between two studs has a post in it.
pub proof fn has_no_wide_gap(row: Row, spacing: Spacing, from: Int) {
  require row.is_spaced(spacing) and 0 <= from < row.length
  claim any x in from..=from + spacing - row.stud { row.is_solid_at(x) }

  if row.posts.find_where(post => post.right > from) is some(next) {
    prove row.is_solid_at(max(from, row.posts[next].left))
  }
}

// In a row that's spaced, the middle of the next whole stud is never more than the spacing away.
// If the next post is a packer, a whole stud stands hard against each side of it.
pub proof fn has_next_stud(row: Row, spacing: Spacing, x: Int) {
  require row.is_spaced(spacing) and 0 <= x < row.length - row.stud
  claim any post in row.posts {
    post.width() == row.stud and x < post.left + row.stud / 2 <= x + spacing
  }
}

// It's the same wall, and is still solid wherever it was.
pub spec fn Row.has_grown_from(self, before: Row) -> Bool {
  @length == before.length
    and @stud == before.stud
    and (every x in 0..@length {
      if before.is_solid_at(x) { @is_solid_at(x) }
    })
}

// Makes the wall solid from `from` to `to`, with studs as near to `ideal_left` as there's room for.
// This is how crowded studs merge: timber that's already there is used, and isn't doubled.
pub fn Row.back(edit self, from: Int, to: Int, ideal_left: Int, purpose: Purpose) {
  claim @length == old @length and @stud == old @stud
  claim every x in 0..@length {
    if from <= x < to or (old self).is_solid_at(x) { @is_solid_at(x) }
  }

  var x = max(from, 0)
  while x < min(to, @length) { x = @cover(x, ideal_left, purpose).right }
}

// Returns the post at `x`, and adds one if there's none. A gap that's too narrow for a stud is
// filled by a packer.
fn Row.cover(edit self, x: Int, ideal_left: Int, purpose: Purpose) -> Post {
  require 0 <= x < @length
  claim @length == old @length and @stud == old @stud
  claim result.covers(x) and @posts.has(result)
  claim every post in old @posts { @posts.has(post) }

  next = @posts.find_where(post => post.right > x) else panic("the last post ends the wall")
  if @posts[next].covers(x) { return @posts[next] }

  (gap_left, gap_right) = (@posts[next - 1].right, @posts[next].left)
  width = min(@stud, gap_right - gap_left)
  left = ideal_left.clamp(max(gap_left, x + 1 - width), min(x, gap_right - width))
  post = Post { left, right: left + width, purpose }
  @posts.insert(next, post)
  post
}

// Divides each gap that's too wide into equal bays, with as few studs as will do.
pub fn Row.fill(edit self, spacing: Spacing) {
  claim @length == old @length and @stud == old @stud
  claim @is_spaced(spacing)
  claim every x in 0..@length {
    if (old self).is_solid_at(x) { @is_solid_at(x) }
  }

  var next = 1
  while next < @posts.size {
    decreases @length - @posts[next - 1].right

    centres = @posts[next].left - @posts[next - 1].right + @stud
    if centres > spacing {
      right = @posts[next - 1].right + equal_step(centres, spacing)
      @posts.insert(next, Post { left: right - @stud, right, purpose: :common })
    }

    next += 1
  }
}

fn equal_step(distance: Int, spacing: Spacing) -> Int {
  require distance > spacing
  claim spacing / 2 <= result <= spacing and 2 * result <= distance

  distance / distance.ceil_div(spacing)
}

// The furthest that two neighbouring studs are apart, centre to centre.
pub fn Row.widest_centres(self) -> Int {
  claim @is_spaced(result) and not @is_spaced(result - 1)

  var widest_gap = 0
  for i in 1..@posts.size {
    widest_gap = max(widest_gap, @posts[i].left - @posts[i - 1].right)
  }

  widest_gap + @stud
}
