// Decides which partners a child was born to, from what the file says of each.
//
// `birth_family` finds the child's own family, `gather` adds those who count in its stepfamilies,
// and `choose` takes a mother and a father from among them. `add_parents` does all three.
import ./pedigree { Pedigree, Pedigrees }
import ./tree { Child, Family, Role, Tree, have_no_rival_parents, is_parent }

// One of a child's families, and the line of the link to it. `family` is none if the link leads to
// no record.
pub data Home { family: Size?, line: Size, pedigrees: Pedigrees }

// A partner in one of a child's families. `partner` is their position in that family, and `line` is
// that of the child's link to it.
data Candidate {
  person: Size,
  role: Role,
  family: Size,
  partner: Size,
  line: Size,
  pedigree: Pedigree,
}

// Whether each candidate is the partner at the position that it gives.
spec fn are_partners(candidates: [Candidate], families: [Family]) -> Bool {
  every each in candidates {
    families.get(each.family)?.partners.get(each.partner) is some(partner)
      and partner.person == each.person
      and partner.role == each.role
  }
}

fn Home.candidates(self, families: [Family]) -> List<Candidate> {
  claim are_partners(result, families)

  family = @family else return []
  partners = families[family].partners
  List.filled_by(partners.size, at => {
    (person, role, side) = (partners[at].person, partners[at].role, partners[at].side)
    Candidate { person, role, family, partner: at, line: @line, pedigree: @pedigrees.on(side) }
  })
}

fn Home.pedigree(self) -> Pedigree { @pedigrees.on(:both) }

// A stepfamily is any family in which something is ruled out.
fn Home.is_stepfamily(self) -> Bool { @pedigree() is :not_by_birth }

// `absent` means that the child has only stepfamilies, if it has any. `unclear` has the line of the
// first family that it may have been born into.
type BirthFamily = absent | known(Home) | unclear(Size)

// One that's stated to be by birth comes before those of which nothing is said.
fn birth_family(homes: [Home], is_adopted_by_unknown: Bool) -> BirthFamily {
  is_stated = homes.any(home => home.pedigree() is :by_birth)
  wanted: Pedigree = if is_stated { :by_birth } else { :unstated }
  first = homes.first_where(home => home.pedigree() == wanted) else return :absent
  is_only = homes.count(home => home.pedigree() == wanted) == 1
  is_clear = is_only and (is_stated or not is_adopted_by_unknown)
  if is_clear { :known(first) } else { :unclear(first.line) }
}

// `parents` may still have rivals in it. If it isn't clear whether some others are parents,
// `unclear_line` is the line to warn at.
data Parentage { parents: List<Candidate>, unclear_line: Size? = none }

// Returns the line of the earliest link to each person.
fn earliest_links(candidates: [Candidate]) -> Map<Size, Size> {
  claim every each in candidates { result.get(each.person) is some(line) and line <= each.line }
  claim every person, line in result {
    any each in candidates { each.person == person and each.line == line }
  }

  var earliest = Map<Size, Size>()
  for each in candidates {
    earliest[each.person] = min(earliest.get(each.person) else each.line, each.line)
  }

  earliest
}

// The partners in a child's stepfamilies who aren't ruled out, each at their earliest link. They're
// `stated` if any of their links says that they're a birth parent.
data Judged { stated: List<Candidate>, unstated: List<Candidate> }

fn judge_each(candidates: [Candidate]) -> Judged {
  claim every kept in result.stated {
    candidates.has(kept)
      and kept.pedigree is not :not_by_birth
      and any each in candidates { each.person == kept.person and each.pedigree is :by_birth }
  }

  claim every kept in result.unstated { candidates.has(kept) and kept.pedigree is :unstated }

  // Nobody is lost who isn't ruled out.
  claim every each in candidates {
    each.pedigree is :not_by_birth
      or (any kept in result.stated { kept.person == each.person and kept.line <= each.line })
      or (each.pedigree is :unstated
        and any kept in result.unstated { kept.person == each.person and kept.line <= each.line })
  }

  given = candidates.filter(each => each.pedigree is not :not_by_birth)
  earliest = earliest_links(given)
  stated = Set.of(given.filter(each => each.pedigree is :by_birth).map(each => each.person))
  once = given.filter(each => earliest.get(each.person) == each.line)
  Judged {
    stated: once.filter(each => stated.has(each.person)),
    unstated: once.filter(each => not stated.has(each.person)),
  }
}

// Returns those of `others` who could be a parent that the child's own family lacks.
fn lacking_from(own: [Candidate], others: [Candidate]) -> List<Candidate> {
  claim every other in result { others.has(other) }
  claim every other in others {
    result.has(other)
      == not any each in own { each.role == other.role or each.person == other.person }
  }

  others.filter(other => own.all(each => each.role != other.role and each.person != other.person))
}

// Adds those who count in a child's stepfamilies to the partners of the one it was born into.
fn gather(own: [Candidate], others: [Candidate], is_adopted_by_unknown: Bool) -> Parentage {
  claim every parent in result.parents { own.has(parent) or others.has(parent) }
  claim every each in own { result.parents.has(each) }

  // Whoever is stated to be a birth parent counts, no matter who else is given.
  claim every each in others {
    if each.pedigree is :by_birth {
      any parent in result.parents { parent.person == each.person and parent.line <= each.line }
        or any known in own { known.person == each.person }
    }
  }

  // Nobody is added who's ruled out or given already, and only a stated parent can be a rival.
  claim every parent in result.parents {
    own.has(parent)
      or (parent.pedigree is not :not_by_birth and every known in own {
        known.person != parent.person
          and (known.role != parent.role
            or any each in others { each.person == parent.person and each.pedigree is :by_birth })
      })
  }

  // Anyone else who isn't ruled out is a parent, unless the child's own family has them or their
  // role already, or an adoption leaves that unclear and it's reported.
  claim every each in others {
    each.pedigree is :not_by_birth
      or (any parent in result.parents {
        parent.person == each.person and parent.line <= each.line
      })
      or (any known in own {
        known.person == each.person
          or any alike in others { alike.person == each.person and alike.role == known.role }
      })
      or (is_adopted_by_unknown and result.unclear_line is some(line) and line <= each.line)
  }

  judged = judge_each(others)
  stated = judged.stated.filter(other => own.all(each => each.person != other.person))
  lacking = lacking_from(own, judged.unstated)
  if is_adopted_by_unknown {
    Parentage { parents: own + stated, unclear_line: lacking.map(each => each.line).min() }
  } else {
    Parentage { parents: own + stated + lacking }
  }
}

fn parentage_of(homes: [Home], is_adopted_by_unknown: Bool, families: [Family]) -> Parentage {
  claim are_partners(result.parents, families)

  own: List<Candidate> = match birth_family(homes, is_adopted_by_unknown) {
    :absent => []
    :known(home) => home.candidates(families)
    // Then it isn't clear which parent is lacking, so the stepfamilies give none either.
    :unclear(line) => return Parentage { parents: [], unclear_line: line }
  }

  others = homes.filter(home => home.is_stepfamily()).flat_map(home => home.candidates(families))
  if others.is_empty() { return Parentage { parents: own } }
  gather(own, others, is_adopted_by_unknown)
}

// `several` has the line of the earliest link to any of them.
type Choice = nobody | one(Candidate) | several(Size)

// Finds the child's one mother, or its one father. If there are more, none is guessed at.
fn choose(parents: [Candidate], role: Role) -> Choice {
  claim match result {
    :nobody => every each in parents { each.role != role }
    :one(only) => parents.has(only) and only.role == role and every each in parents {
      each.role != role or (each.person == only.person and each.line >= only.line)
    }
    :several(line) => (every each in parents { each.role != role or each.line >= line })
      and any first in parents {
        first.role == role
          and first.line == line
          and any other in parents { other.role == role and other.person != first.person }
      }
  }

  alike = parents.filter(each => each.role == role)
  first = alike.min_by(each => each.line) else return :nobody
  if alike.all(each => each.person == first.person) { :one(first) } else { :several(first.line) }
}

fn add_parent(edit tree: Tree, child: Size, parents: [Candidate], role: Role) {
  proved require are_partners(parents, tree.families)
  claim are_partners(parents, tree.families)
  claim every parent: Size, other_role: Role, other: Size {
    is_parent(tree.families, parent, other_role, other)
      == (is_parent(old tree.families, parent, other_role, other)
        or (other == child
          and other_role == role
          and choose(parents, role) is :one(only)
          and only.person == parent))
  }

  match choose(parents, role) {
    :nobody => {}
    :one(parent) => {
      edit partner = tree.families[parent.family].partners[parent.partner]
      partner.children.push(Child { person: child, line: parent.line })
    }
    :several(line) => {
      name = tree.people[child].label
      tree.warn(line, "it isn't clear who the {role.name} of {name} is, so no {role.name} is used")
    }
  }
}

fn warn_of_unclear_family(edit tree: Tree, child: Size, line: Size, parents: [Candidate]) {
  name = tree.people[child].label
  is_any_used = Role.all.any(role => choose(parents, role) is :one(_))
  outcome = if is_any_used { "some possible parents aren't used" } else { "no parents are used" }
  tree.warn(line, "it isn't clear which family {name} was born into, so {outcome}")
}

// Gives a child its mother and its father, and warns of whatever isn't clear about them.
pub fn add_parents(edit tree: Tree, child: Size, homes: [Home], is_adopted_by_unknown: Bool) {
  proved require have_no_rival_parents(tree.families)
  proved require every parent: Size, role: Role {
    not is_parent(tree.families, parent, role, child)
  }

  claim have_no_rival_parents(tree.families)
  claim every parent: Size, role: Role, other: Size {
    other == child
      or is_parent(tree.families, parent, role, other)
        == is_parent(old tree.families, parent, role, other)
  }

  parentage = parentage_of(homes, is_adopted_by_unknown, tree.families)
  if parentage.unclear_line is some(line) {
    warn_of_unclear_family(edit tree, child, line, parentage.parents)
  }

  add_parent(edit tree, child, parentage.parents, :mother)
  add_parent(edit tree, child, parentage.parents, :father)
}
