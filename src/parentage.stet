// Decides which partners a child was born to, from what the file says of each.
import ./pedigree { Pedigree }
import ./tree { Role }

// A partner in one of a child's families. `partner` is their position in that family, and `line` is
// that of the child's link to it.
pub data Candidate {
  person: Size,
  role: Role,
  family: Size,
  partner: Size,
  line: Size,
  pedigree: Pedigree,
}

// `unclear` has those who may or may not be parents. Everyone is given at their earliest link.
pub data Parentage { parents: List<Candidate>, unclear: List<Candidate> }

// Returns the line of the earliest link to each person.
fn earliest_links(candidates: [Candidate]) -> Map<Size, Size> {
  claim every each in candidates { result.get(each.person) is some(line) and line <= each.line }
  claim every person, line in result {
    any each in candidates { each.person == person and each.line == line }
  }

  var earliest = Map<Size, Size>()
  for each in candidates {
    earliest[each.person] = min(earliest.get(each.person) else each.line, each.line)
  }

  earliest
}

fn stated_among(candidates: [Candidate]) -> Set<Size> {
  Set.of(candidates.filter(each => each.pedigree is :by_birth).map(each => each.person))
}

// Judges each partner separately, in those of a child's families that have something ruled out.
fn judge_each(candidates: [Candidate], is_adopted_by_unknown: Bool) -> Parentage {
  claim every parent in result.parents {
    candidates.has(parent) and parent.pedigree is not :not_by_birth
  }

  // Whoever isn't ruled out is a parent, unless an adoption leaves that unclear and it's reported.
  claim every each in candidates {
    each.pedigree is :not_by_birth
      or (any parent in result.parents {
        parent.person == each.person and parent.line <= each.line
      })
      or (is_adopted_by_unknown
        and each.pedigree is :unstated
        and any other in result.unclear { other.person == each.person })
  }

  given = candidates.filter(each => each.pedigree is not :not_by_birth)
  earliest = earliest_links(given)
  stated = stated_among(given)
  once = given.filter(each => earliest.get(each.person) == each.line)
  Parentage {
    parents: once.filter(each => not is_adopted_by_unknown or stated.has(each.person)),
    unclear: once.filter(each => is_adopted_by_unknown and not stated.has(each.person)),
  }
}

// Returns those of `others` who could be a parent that the child's own family lacks.
fn lacking_from(own: [Candidate], others: [Candidate]) -> List<Candidate> {
  claim every other in result { others.has(other) }
  claim every other in others {
    result.has(other)
      == not any each in own { each.role == other.role or each.person == other.person }
  }

  others.filter(other => own.all(each => each.role != other.role and each.person != other.person))
}

// Adds those who count in a child's other families to the partners of the one it was born into.
pub fn gather(own: [Candidate], others: [Candidate], is_adopted_by_unknown: Bool) -> Parentage {
  claim every parent in result.parents { own.has(parent) or others.has(parent) }
  claim every each in own { result.parents.has(each) }

  // Whoever is stated to be a birth parent counts, no matter who else is given.
  claim every each in others {
    if each.pedigree is :by_birth {
      any parent in result.parents { parent.person == each.person and parent.line <= each.line }
        or any known in own { known.person == each.person }
    }
  }

  // Nobody is added who's ruled out or given already, and only a stated parent can be a rival.
  claim every parent in result.parents {
    own.has(parent)
      or (parent.pedigree is not :not_by_birth and every known in own {
        known.person != parent.person
          and (known.role != parent.role
            or any each in others { each.person == parent.person and each.pedigree is :by_birth })
      })
  }

  judged = judge_each(others, is_adopted_by_unknown)
  stated = stated_among(others)
  rivals = judged.parents.filter(other => {
    stated.has(other.person)
      and own.any(each => each.role == other.role)
      and own.all(each => each.person != other.person)
  })

  Parentage {
    parents: own + lacking_from(own, judged.parents) + rivals,
    unclear: lacking_from(own, judged.unclear),
  }
}

// `several` has the line of the earliest link to any of them.
pub type Choice = nobody | one(Candidate) | several(Size)

// Finds the child's one mother, or its one father. If there are more, none is guessed at.
pub fn choose(parents: [Candidate], role: Role) -> Choice {
  claim match result {
    :nobody => every each in parents { each.role != role }
    :one(only) => parents.has(only) and only.role == role and every each in parents {
      each.role != role or (each.person == only.person and each.line >= only.line)
    }
    :several(line) => (every each in parents { each.role != role or each.line >= line })
      and any first in parents {
        first.role == role
          and first.line == line
          and any other in parents { other.role == role and other.person != first.person }
      }
  }

  alike = parents.filter(each => each.role == role)
  first = alike.min_by(each => each.line) else return :nobody
  if alike.all(each => each.person == first.person) { :one(first) } else { :several(first.line) }
}
