// Decides which partners a child was born to, from what the file says of each.
//
// `birth_family` finds the child's own family, `gather` adds those who count in its stepfamilies,
// and `choose` takes a mother and a father from among them. `add_parents` does all three.
import ./pedigree { Pedigree, Pedigrees }
import ./tree { Child, Family, Role, Tree, have_no_rival_parents, is_parent }

// One of a child's families, and the line of the link to it. `family` is none if the link leads to
// no record.
pub data Home { family: Size?, line: Size, pedigrees: Pedigrees }

// A partner in one of a child's families. `partner` is their position in that family, and `line` is
// that of the child's link to it.
data Candidate {
  person: Size,
  role: Role,
  family: Size,
  partner: Size,
  line: Size,
  pedigree: Pedigree,
}

// Whether each candidate is the partner at the position that it gives.
spec fn are_partners(candidates: [Candidate], families: [Family]) -> Bool {
  every each in candidates {
    families.get(each.family)?.partners.get(each.partner) is some(partner)
      and partner.person == each.person
      and partner.role == each.role
  }
}

fn Home.candidates(self, families: [Family]) -> List<Candidate> {
  claim are_partners(result, families)

  family = @family else return []
  partners = families[family].partners
  List.filled_by(partners.size, at => {
    (person, role, side) = (partners[at].person, partners[at].role, partners[at].side)
    Candidate { person, role, family, partner: at, line: @line, pedigree: @pedigrees.on(side) }
  })
}

// A stepfamily is any family in which something is ruled out.
fn Home.is_stepfamily(self) -> Bool { @pedigrees.on(:both) is :not_by_birth }

// `absent` means that the child has only stepfamilies, if it has any. `unclear` has the line of the
// first family that it may have been born into.
type BirthFamily = absent | known(Home) | unclear(Size)

fn birth_family(homes: [Home], is_adopted_by_unknown: Bool) -> BirthFamily {
  stated = homes.filter(home => home.pedigrees.on(:both) is :by_birth)
  if stated is [only] { return :known(only) }
  if stated is [first, ..] { return :unclear(first.line) }
  match homes.filter(home => not home.is_stepfamily()) {
    [] => :absent
    [only] if not is_adopted_by_unknown => :known(only)
    [first, ..] => :unclear(first.line)
  }
}

// `unclear` has those who may or may not be parents. Everyone is given at their earliest link.
data Judged { parents: List<Candidate>, unclear: List<Candidate> }

// `parents` may still have rivals in it. If it isn't clear whether some others are parents,
// `unclear_line` is the line to warn at.
data Parentage { parents: List<Candidate>, unclear_line: Size? = none }

// Returns the line of the earliest link to each person.
fn earliest_links(candidates: [Candidate]) -> Map<Size, Size> {
  claim every each in candidates { result.get(each.person) is some(line) and line <= each.line }
  claim every person, line in result {
    any each in candidates { each.person == person and each.line == line }
  }

  var earliest = Map<Size, Size>()
  for each in candidates {
    earliest[each.person] = min(earliest.get(each.person) else each.line, each.line)
  }

  earliest
}

fn stated_among(candidates: [Candidate]) -> Set<Size> {
  Set.of(candidates.filter(each => each.pedigree is :by_birth).map(each => each.person))
}

// Judges each partner separately, in those of a child's families that have something ruled out.
fn judge_each(candidates: [Candidate], is_adopted_by_unknown: Bool) -> Judged {
  claim every parent in result.parents {
    candidates.has(parent) and parent.pedigree is not :not_by_birth
  }

  // Whoever isn't ruled out is a parent, unless an adoption leaves that unclear and it's reported.
  claim every each in candidates {
    each.pedigree is :not_by_birth
      or (any parent in result.parents {
        parent.person == each.person and parent.line <= each.line
      })
      or (is_adopted_by_unknown
        and each.pedigree is :unstated
        and any other in result.unclear { other.person == each.person })
  }

  given = candidates.filter(each => each.pedigree is not :not_by_birth)
  earliest = earliest_links(given)
  stated = stated_among(given)
  once = given.filter(each => earliest.get(each.person) == each.line)
  Judged {
    parents: once.filter(each => not is_adopted_by_unknown or stated.has(each.person)),
    unclear: once.filter(each => is_adopted_by_unknown and not stated.has(each.person)),
  }
}

// Returns those of `others` who could be a parent that the child's own family lacks.
fn lacking_from(own: [Candidate], others: [Candidate]) -> List<Candidate> {
  claim every other in result { others.has(other) }
  claim every other in others {
    result.has(other)
      == not any each in own { each.role == other.role or each.person == other.person }
  }

  others.filter(other => own.all(each => each.role != other.role and each.person != other.person))
}

// Adds those who count in a child's other families to the partners of the one it was born into.
fn gather(own: [Candidate], others: [Candidate], is_adopted_by_unknown: Bool) -> Parentage {
  claim every parent in result.parents { own.has(parent) or others.has(parent) }
  claim every each in own { result.parents.has(each) }

  // Whoever is stated to be a birth parent counts, no matter who else is given.
  claim every each in others {
    if each.pedigree is :by_birth {
      any parent in result.parents { parent.person == each.person and parent.line <= each.line }
        or any known in own { known.person == each.person }
    }
  }

  // Nobody is added who's ruled out or given already, and only a stated parent can be a rival.
  claim every parent in result.parents {
    own.has(parent)
      or (parent.pedigree is not :not_by_birth and every known in own {
        known.person != parent.person
          and (known.role != parent.role
            or any each in others { each.person == parent.person and each.pedigree is :by_birth })
      })
  }

  judged = judge_each(others, is_adopted_by_unknown)
  stated = stated_among(others)
  rivals = judged.parents.filter(other => {
    stated.has(other.person)
      and own.any(each => each.role == other.role)
      and own.all(each => each.person != other.person)
  })

  Parentage {
    parents: own + lacking_from(own, judged.parents) + rivals,
    unclear_line: lacking_from(own, judged.unclear).map(each => each.line).min(),
  }
}

fn parentage_of(homes: [Home], is_adopted_by_unknown: Bool, families: [Family]) -> Parentage {
  claim are_partners(result.parents, families)

  own: List<Candidate> = match birth_family(homes, is_adopted_by_unknown) {
    :absent => []
    :known(home) => home.candidates(families)
    // Then it isn't clear which parent is lacking, so the stepfamilies give none either.
    :unclear(line) => return Parentage { parents: [], unclear_line: line }
  }

  others = homes.filter(home => home.is_stepfamily()).flat_map(home => home.candidates(families))
  if others.is_empty() { return Parentage { parents: own } }
  gather(own, others, is_adopted_by_unknown)
}

// `several` has the line of the earliest link to any of them.
type Choice = nobody | one(Candidate) | several(Size)

// Finds the child's one mother, or its one father. If there are more, none is guessed at.
fn choose(parents: [Candidate], role: Role) -> Choice {
  claim match result {
    :nobody => every each in parents { each.role != role }
    :one(only) => parents.has(only) and only.role == role and every each in parents {
      each.role != role or (each.person == only.person and each.line >= only.line)
    }
    :several(line) => (every each in parents { each.role != role or each.line >= line })
      and any first in parents {
        first.role == role
          and first.line == line
          and any other in parents { other.role == role and other.person != first.person }
      }
  }

  alike = parents.filter(each => each.role == role)
  first = alike.min_by(each => each.line) else return :nobody
  if alike.all(each => each.person == first.person) { :one(first) } else { :several(first.line) }
}

fn add_parent(edit tree: Tree, child: Size, parents: [Candidate], role: Role) {
  proved require are_partners(parents, tree.families)
  claim are_partners(parents, tree.families)
  claim every parent: Size, other_role: Role, other: Size {
    is_parent(tree.families, parent, other_role, other)
      == (is_parent(old tree.families, parent, other_role, other)
        or (other == child
          and other_role == role
          and choose(parents, role) is :one(only)
          and only.person == parent))
  }

  match choose(parents, role) {
    :nobody => {}
    :one(parent) => {
      edit partner = tree.families[parent.family].partners[parent.partner]
      partner.children.push(Child { person: child, line: parent.line })
    }
    :several(line) => {
      name = tree.people[child].label
      tree.warn(line, "it isn't clear who the {role.name} of {name} is, so no {role.name} is used")
    }
  }
}

fn warn_of_unclear_family(edit tree: Tree, child: Size, line: Size, parents: [Candidate]) {
  name = tree.people[child].label
  is_any_used = Role.all.any(role => choose(parents, role) is :one(_))
  outcome = if is_any_used { "some possible parents aren't used" } else { "no parents are used" }
  tree.warn(line, "it isn't clear which family {name} was born into, so {outcome}")
}

// Gives a child its mother and its father, and warns of whatever isn't clear about them.
pub fn add_parents(edit tree: Tree, child: Size, homes: [Home], is_adopted_by_unknown: Bool) {
  proved require have_no_rival_parents(tree.families)
  proved require every parent: Size, role: Role {
    not is_parent(tree.families, parent, role, child)
  }

  claim have_no_rival_parents(tree.families)
  claim every parent: Size, role: Role, other: Size {
    other == child
      or is_parent(tree.families, parent, role, other)
        == is_parent(old tree.families, parent, role, other)
  }

  parentage = parentage_of(homes, is_adopted_by_unknown, tree.families)
  if parentage.unclear_line is some(line) {
    warn_of_unclear_family(edit tree, child, line, parentage.parents)
  }

  add_parent(edit tree, child, parentage.parents, :mother)
  add_parent(edit tree, child, parentage.parents, :father)
}
