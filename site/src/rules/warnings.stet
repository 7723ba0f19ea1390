// What the builder has to settle before a wall is cut.
import ./lintels { Lintel, lintel_for }
import ./openings { Misfit, misfit }
import ./wall { Wall }

pub type Problem = no_lintel(width: Int) | thick_lintel(thickness: Int) | left_out(Misfit)
pub data Warning { name: Text, problem: Problem }

pub fn warnings(wall: Wall, lintels: [Lintel]) -> List<Warning> {
  // Every door or window that's wider than the table covers is flagged.
  claim every fixture in wall.fixtures {
    if fixture.shape != :junction and lintels.all(row => row.span < fixture.width) {
      result.has(Warning { name: fixture.name, problem: :no_lintel(fixture.width) })
    }
  }

  var found = List<Warning>()
  for index, fixture in wall.fixtures {
    name = fixture.name
    if misfit(wall, lintels, index) is some(why) {
      found.push(Warning { name, problem: :left_out(why) })
    }

    if fixture.shape == :junction { continue }
    match lintel_for(lintels, fixture.width) {
      none => found.push(Warning { name, problem: :no_lintel(fixture.width) })
      some(row) => if row.thickness > wall.sizes.depth {
        found.push(Warning { name, problem: :thick_lintel(row.thickness) })
      }
    }
  }

  found
}

pub fn Warning.text(self) -> Text {
  match @problem {
    :no_lintel(width) => "{@name} is {width} wide, which is more than your lintel table covers. Its lintel has no size, so ask your engineer for one, and for its jamb studs."
    :thick_lintel(thickness) =>
      "{@name}'s lintel is {thickness} thick, and would stand out from this wall."
    :left_out(why) => "{@name} isn't framed, because {reason(why)}."
  }
}

fn reason(why: Misfit) -> Text {
  match why {
    :past_end => "it or its studs would run past the end of the wall"
    :too_high => "there's no room for its lintel under the top plate"
    :too_low => "there's no room for its sill above the bottom plate"
    :clash(other) => "it's too close to {other}"
  }
}
