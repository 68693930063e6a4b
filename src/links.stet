// Works out who belongs to each family, from pointers that may come before what they point to.
import ./gedcom { Node }
import ./ids { Ids, Key }
import ./parentage { Candidate, choose, gather }
import ./pedigree { Pedigrees, stated_pedigrees }
import ./tree {
  Child, Family, Partner, Role, Side, Tree, are_childless, have_no_rival_parents, is_parent,
}

data Membership { family: Key, line: Size, pedigrees: Pedigrees }
data PartnerLink { person: Key, family: Size, side: Side, line: Size }
data ChildLink { person: Key, membership: Membership }

// What a person's own record says.
data PersonLinks {
  role: Role?,
  is_adopted_by_unknown: Bool = false,
  child_in: List<Membership> = [],
  partner_in: List<(Key, Size)> = [],
}

pub type Links {
  person_ids: Ids = Ids.new(),
  family_ids: Ids = Ids.new(),
  people: List<PersonLinks> = [],
  partners: List<PartnerLink> = [],
  children: List<ChildLink> = [],
}

pub fn Links.new() -> Links { Links {} }

// Follows a pointer that gets its warning elsewhere, if it needs one.
pub fn Links.person_with(self, key: Key) -> Size? { @person_ids.find(key) }

// A child's links to one family are merged into the first.
fn PersonLinks.join(edit self, take membership: Membership) {
  if @child_in.find_where(known => known.family == membership.family) is some(at) {
    @child_in[at].pedigrees.add(membership.pedigrees)
  } else {
    @child_in.push(membership)
  }
}

fn PersonLinks.join_by(edit self, link: Node, pedigrees: Pedigrees) {
  @join(Membership { family: Key.of_famc(link), line: link.number(), pedigrees })
}

// Call this for each person, in the tree's order.
pub fn Links.add_person(edit self, record: Node) {
  @person_ids.add(record, :record(@people.size))
  var person = PersonLinks { role: none }
  for node in record.children() {
    match node.tag() {
      "SEX" if node.keyword() == "F" => person.role = :mother
      "SEX" if node.keyword() == "M" => person.role = :father
      "FAMS" => person.partner_in.push((Key.of_pointer(node), node.number()))
      "FAMC" => person.join_by(node, stated_pedigrees(node))
      "BIRT" | "ADOP" if node.is_denied() => {}
      "BIRT" => for link in node.tagged("FAMC") { person.join_by(link, Pedigrees.both(:by_birth)) }
      "ADOP" => {
        links = node.tagged("FAMC")
        if links.is_empty() { person.is_adopted_by_unknown = true }
        for link in links { person.join_by(link, Pedigrees.both(:not_by_birth)) }
      }
      else => {}
    }
  }

  @people.push(person)
}

pub fn Links.add_family(edit self, record: Node, family: Size) {
  @family_ids.add(record, :record(family))
  for node in record.children() {
    line = node.number()
    match node.tag() {
      "HUSB" | "WIFE" => {
        side: Side = if node.tag() == "WIFE" { :wife } else { :husband }
        @partners.push(PartnerLink { person: Key.of_pointer(node), family, side, line })
      }
      "CHIL" => {
        pedigrees = stated_pedigrees(node)
        membership = Membership { family: Key.of_record(record), line, pedigrees }
        @children.push(ChildLink { person: Key.of_pointer(node), membership })
      }
      else => {}
    }
  }
}

// A damaged record still has its id, so a pointer to that isn't taken for one to another record.
pub fn Links.add_damaged(edit self, first: Node) {
  if first.tag() == "INDI" { @person_ids.add(first, :damaged) }
  if first.tag() == "FAM" { @family_ids.add(first, :damaged) }
}

// `parents` has those who count anyway, though rivals among them won't be used.
fn warn_of_unclear_family(edit tree: Tree, child: Size, line: Size, parents: [Candidate]) {
  name = tree.people[child].label
  is_any_used = Role.all.any(role => choose(parents, role) is :one(_))
  outcome = if is_any_used { "some possible parents aren't used" } else { "no parents are used" }
  tree.warn(line, "it isn't clear which family {name} was born into, so {outcome}")
}

// Of the families in which nothing is ruled out, returns the one that the child was born into, if
// the file says which that is.
fn PersonLinks.birth_family(self, child: Size, edit tree: Tree) -> Membership? {
  stated = @child_in.filter(link => link.pedigrees.on(:both) is :by_birth)
  choices = if stated.is_empty() {
    @child_in.filter(link => link.pedigrees.on(:both) is :unstated)
  } else {
    stated
  }

  first = try choices.first()
  if choices.size == 1 and (first.pedigrees.on(:both) is :by_birth or not @is_adopted_by_unknown) {
    return first
  }

  warn_of_unclear_family(edit tree, child, first.line, parents: [])
  none
}

// Whether each candidate is the partner at the position that it gives.
spec fn are_partners(candidates: [Candidate], families: [Family]) -> Bool {
  every each in candidates {
    families.get(each.family)?.partners.get(each.partner) is some(partner)
      and partner.person == each.person
      and partner.role == each.role
  }
}

fn Membership.candidates(self, family: Size, partners: [Partner]) -> List<Candidate> {
  List.filled_by(partners.size, at => {
    (person, role, side) = (partners[at].person, partners[at].role, partners[at].side)
    Candidate { person, role, family, partner: at, line: @line, pedigree: @pedigrees.on(side) }
  })
}

// Returns the partners that a child's links give as its parents by birth.
fn Links.parents_of(self, child: Size, edit tree: Tree) -> List<Candidate> {
  claim tree.families == old tree.families
  claim are_partners(result, tree.families)

  links = @people[child]
  is_blended = links.child_in.all(link => link.pedigrees.on(:both) is :not_by_birth)
  born_into = links.birth_family(child, edit tree)
  var own = List<Candidate>(), others = List<Candidate>()
  for link in links.child_in {
    invariant are_partners(own, tree.families) and are_partners(others, tree.families)

    family = @family_ids.find_or_warn(link.family, link.line, edit tree) else continue
    if born_into == link {
      own.append(link.candidates(family, tree.families[family].partners))
    } else if link.pedigrees.on(:both) is :not_by_birth {
      others.append(link.candidates(family, tree.families[family].partners))
    }
  }

  // If it isn't clear which family the child was born into, it isn't clear which parent is lacking.
  if others.is_empty() or (born_into is none and not is_blended) { return own }
  gathered = gather(own, others, links.is_adopted_by_unknown)
  unclear_line = gathered.unclear.map(each => each.line).min()
  if unclear_line is some(line) {
    warn_of_unclear_family(edit tree, child, line, gathered.parents)
  }

  gathered.parents
}

fn add_parent(edit tree: Tree, child: Size, parents: [Candidate], role: Role) {
  proved require are_partners(parents, tree.families)
  claim are_partners(parents, tree.families)
  claim every parent: Size, other_role: Role, other: Size {
    is_parent(tree.families, parent, other_role, other)
      == (is_parent(old tree.families, parent, other_role, other)
        or (other == child
          and other_role == role
          and choose(parents, role) is :one(only)
          and only.person == parent))
  }

  match choose(parents, role) {
    :nobody => {}
    :one(parent) => {
      edit partner = tree.families[parent.family].partners[parent.partner]
      partner.children.push(Child { person: child, line: parent.line })
    }
    :several(line) => {
      name = tree.people[child].label
      tree.warn(line, "it isn't clear who the {role.name} of {name} is, so no {role.name} is used")
    }
  }
}

fn Links.add_partner(self, link: PartnerLink, edit tree: Tree) {
  claim if are_childless(old tree.families) { are_childless(tree.families) }

  person = @person_ids.find_or_warn(link.person, link.line, edit tree) else return

  // HUSB and WIFE don't have to be a man and a woman.
  role = @people[person].role else if link.side is :wife { Role.mother } else { Role.father }
  edit partners = tree.families[link.family].partners
  if not partners.any(known => known.person == person and known.role == role) {
    partners.push(Partner { person, role, side: link.side, line: link.line })
  }

  if partners.any(known => known.person == person and known.side != link.side) {
    for edit known in partners {
      if known.person == person { known.side = :both }
    }
  }
}

// Gives each family its partners, and each partner the children who were born to them.
pub fn Links.resolve(edit self, edit tree: Tree) {
  proved require are_childless(tree.families)
  claim have_no_rival_parents(tree.families)

  for link in @partners { @add_partner(link, edit tree) }
  for link in @children {
    person = @person_ids.find_or_warn(link.person, link.membership.line, edit tree) else continue
    @people[person].join(link.membership)
  }

  for person, links in @people {
    invariant have_no_rival_parents(tree.families)
    invariant every parent: Size, role: Role, child: Size {
      child < person or not is_parent(tree.families, parent, role, child)
    }

    for (key, line) in links.partner_in {
      family = @family_ids.find_or_warn(key, line, edit tree) else continue
      if not tree.families[family].partners.any(partner => partner.person == person) {
        tree.warn(
          line,
          "{key.id} doesn't have this person as HUSB or WIFE, so this link isn't used",
        )
      }
    }

    parents = @parents_of(person, edit tree)
    add_parent(edit tree, person, parents, :mother)
    add_parent(edit tree, person, parents, :father)
  }
}
