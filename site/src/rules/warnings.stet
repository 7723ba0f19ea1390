// What the builder has to settle before a wall is cut.
import ./lintels { Lintel, lintel_for }
import ./openings { Misfit, misfit }
import ./promises { has_room }
import ./wall { Wall }

pub type Problem = no_lintel(width: Int) | thick_lintel(thickness: Int) | left_out(Misfit)
pub data Warning { name: Text, problem: Problem }

pub spec fn is_left_out(found: [Warning], name: Str) -> Bool {
  any warning in found { warning.name == name and warning.problem is :left_out(_) }
}

// Whether the fixture at `index` really has the problem.
spec fn has_problem(wall: Wall, lintels: [Lintel], index: Int, problem: Problem) -> Bool {
  require 0 <= index < wall.fixtures.size

  fixture = wall.fixtures[index]
  match problem {
    :left_out(_) => not has_room(wall, lintels, index)
    :no_lintel(width) =>
      fixture.shape != :junction and width == fixture.width and lintels.all(row => row.span < width)
    :thick_lintel(thickness) => fixture.shape != :junction
      and thickness > wall.sizes.depth
      and lintel_for(lintels, fixture.width) is some(row)
      and row.thickness == thickness
  }
}

pub fn warnings(wall: Wall, lintels: [Lintel]) -> List<Warning> {
  claim terminates
  claim never panics

  // Every door or window that's wider than the table covers is flagged.
  claim every fixture in wall.fixtures {
    if fixture.shape != :junction and lintels.all(row => row.span < fixture.width) {
      result.has(Warning { name: fixture.name, problem: :no_lintel(fixture.width) })
    }
  }

  // So is one whose lintel would stand out from the wall, and any fixture that has no room.
  claim every fixture in wall.fixtures {
    if fixture.shape != :junction
        and lintel_for(lintels, fixture.width) is some(row)
        and row.thickness > wall.sizes.depth {
      result.has(Warning { name: fixture.name, problem: :thick_lintel(row.thickness) })
    }
  }

  claim every index in 0..wall.fixtures.size {
    has_room(wall, lintels, index) or is_left_out(result, wall.fixtures[index].name)
  }

  // There are no false alarms.
  claim every warning in result {
    any index in 0..wall.fixtures.size {
      wall.fixtures[index].name == warning.name
        and has_problem(wall, lintels, index, warning.problem)
    }
  }

  var found = List<Warning>()
  for index, fixture in wall.fixtures {
    name = fixture.name
    if misfit(wall, lintels, index) is some(why) {
      found.push(Warning { name, problem: :left_out(why) })
    }

    if fixture.shape == :junction { continue }
    match lintel_for(lintels, fixture.width) {
      none => found.push(Warning { name, problem: :no_lintel(fixture.width) })
      some(row) => if row.thickness > wall.sizes.depth {
        found.push(Warning { name, problem: :thick_lintel(row.thickness) })
      }
    }
  }

  found
}

pub fn Warning.text(self) -> Text {
  match @problem {
    :no_lintel(width) => "{@name} is {width} wide, which is more than your lintel table covers. Its lintel has no size, so ask your engineer for one, and for its jamb studs."
    :thick_lintel(thickness) =>
      "{@name}'s lintel is {thickness} thick, and would stand out from this wall."
    :left_out(why) => "{@name} isn't framed, because {reason(why)}."
  }
}

fn reason(why: Misfit) -> Text {
  match why {
    :past_end => "it or its studs would run past the end of the wall"
    :too_high => "there's no room for its lintel under the top plate"
    :too_low => "there's no room for its sill above the bottom plate"
    :clash(other) => "it's too close to {other}"
  }
}
