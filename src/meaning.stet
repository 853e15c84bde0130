// What a parse makes of an example, whatever its rules are called and however it's spoken.
import ./parses { Part }
import ./tokens { Token }

// A run of two or more tokens that one rule matches. `start` is the first one's position.
pub data Group { start: Int, size: Int }

pub data Meaning { tokens: List<Token>, groups: Set<Group> }

pub fn Meaning.new(reading: [Part]) -> Meaning {
  var tokens = List<Token>(), groups = Set<Group>()
  var starts = List<Int>()  // of the rules that have begun and not ended
  for part in reading {
    match part {
      :begin(_) => starts.push(tokens.size)
      :token(token) => tokens.push(token)
      :end(_) => {
        start = starts.pop() else panic("a rule ends after it begins")
        size = tokens.size - start
        if size >= 2 { groups.add(Group { start, size }) }
      }
    }
  }

  Meaning { tokens, groups }
}

// The shortest group that `other` doesn't have, and the leftmost of those on a tie.
pub fn Meaning.shortest_group_not_in(self, other: Meaning) -> Group? {
  @groups.difference(other.groups).keys().min_by(group => (group.size, group.start))
}
