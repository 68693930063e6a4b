// Works out who belongs to each family, from pointers that may come before what they point to.
import ./gedcom { Node }
import ./ids { Ids, Key }
import ./parentage { Home, add_parents }
import ./pedigree { Pedigrees, stated_pedigrees }
import ./tree { Partner, Role, Side, Tree, are_childless, have_no_rival_parents, is_parent }

data Membership { family: Key, line: Size, pedigrees: Pedigrees }
data PartnerLink { person: Key, family: Size, side: Side, line: Size }
data ChildLink { person: Key, membership: Membership }

// What a person's own record says.
data PersonLinks {
  role: Role?,
  is_adopted_by_unknown: Bool = false,
  child_in: List<Membership> = [],
  partner_in: List<(Key, Size)> = [],
}

pub type Links {
  person_ids: Ids = Ids.new(),
  family_ids: Ids = Ids.new(),
  people: List<PersonLinks> = [],
  partners: List<PartnerLink> = [],
  children: List<ChildLink> = [],
}

pub fn Links.new() -> Links { Links {} }

// Follows a pointer that gets its warning elsewhere, if it needs one.
pub fn Links.person_with(self, key: Key) -> Size? { @person_ids.find(key) }

// A child's links to one family are merged into the first.
fn PersonLinks.join(edit self, take membership: Membership) {
  if @child_in.find_where(known => known.family == membership.family) is some(at) {
    @child_in[at].pedigrees.add(membership.pedigrees)
  } else {
    @child_in.push(membership)
  }
}

fn PersonLinks.join_by(edit self, link: Node, pedigrees: Pedigrees) {
  @join(Membership { family: Key.of_famc(link), line: link.number(), pedigrees })
}

// Call this for each person, in the tree's order.
pub fn Links.add_person(edit self, record: Node) {
  @person_ids.add(record, :record(@people.size))
  var person = PersonLinks { role: none }
  for node in record.children() {
    match node.tag() {
      "SEX" if node.keyword() == "F" => person.role = :mother
      "SEX" if node.keyword() == "M" => person.role = :father
      "FAMS" => person.partner_in.push((Key.of_pointer(node), node.number()))
      "FAMC" => person.join_by(node, stated_pedigrees(node))
      "BIRT" | "ADOP" if node.is_denied() => {}
      "BIRT" => for link in node.tagged("FAMC") { person.join_by(link, Pedigrees.both(:by_birth)) }
      "ADOP" => {
        links = node.tagged("FAMC")
        if links.is_empty() { person.is_adopted_by_unknown = true }
        for link in links { person.join_by(link, Pedigrees.both(:not_by_birth)) }
      }
      else => {}
    }
  }

  @people.push(person)
}

pub fn Links.add_family(edit self, record: Node, family: Size) {
  @family_ids.add(record, :record(family))
  for node in record.children() {
    line = node.number()
    match node.tag() {
      "HUSB" | "WIFE" => {
        side: Side = if node.tag() == "WIFE" { :wife } else { :husband }
        @partners.push(PartnerLink { person: Key.of_pointer(node), family, side, line })
      }
      "CHIL" => {
        pedigrees = stated_pedigrees(node)
        membership = Membership { family: Key.of_record(record), line, pedigrees }
        @children.push(ChildLink { person: Key.of_pointer(node), membership })
      }
      else => {}
    }
  }
}

// A damaged record still has its id, so a pointer to that isn't taken for one to another record.
pub fn Links.add_damaged(edit self, first: Node) {
  if first.tag() == "INDI" { @person_ids.add(first, :damaged) }
  if first.tag() == "FAM" { @family_ids.add(first, :damaged) }
}

fn Links.add_partner(self, link: PartnerLink, edit tree: Tree) {
  claim if are_childless(old tree.families) { are_childless(tree.families) }

  person = @person_ids.find_or_warn(link.person, link.line, edit tree) else return

  // HUSB and WIFE don't have to be a man and a woman.
  role = @people[person].role else if link.side is :wife { Role.mother } else { Role.father }
  edit partners = tree.families[link.family].partners
  if not partners.any(known => known.person == person and known.role == role) {
    partners.push(Partner { person, role, side: link.side, line: link.line })
  }

  if partners.any(known => known.person == person and known.side != link.side) {
    for edit known in partners {
      if known.person == person { known.side = :both }
    }
  }
}

// A FAMS alone doesn't make a partner, so one that its family doesn't confirm gets a warning.
fn Links.warn_of_unused_fams(self, person: Size, edit tree: Tree) {
  for (key, line) in @people[person].partner_in {
    family = @family_ids.find_or_warn(key, line, edit tree) else continue
    if not tree.families[family].partners.any(partner => partner.person == person) {
      tree.warn(line, "{key.id} doesn't have this person as HUSB or WIFE, so this link isn't used")
    }
  }
}

// Gives each family its partners, and each partner the children who were born to them.
pub fn Links.resolve(edit self, edit tree: Tree) {
  proved require are_childless(tree.families)
  claim have_no_rival_parents(tree.families)

  for link in @partners { @add_partner(link, edit tree) }
  for link in replace(edit @children, []) {
    person = @person_ids.find_or_warn(link.person, link.membership.line, edit tree) else continue
    @people[person].join(link.membership)
  }

  for person, links in @people {
    // Each child is given its parents once, so no later one can be a rival.
    invariant have_no_rival_parents(tree.families)
    invariant every parent: Size, role: Role, child: Size {
      child < person or not is_parent(tree.families, parent, role, child)
    }

    @warn_of_unused_fams(person, edit tree)
    homes = links.child_in.map(link => {
      Home { family: @family_ids.find(link.family), line: link.line, pedigrees: link.pedigrees }
    })

    add_parents(edit tree, person, homes, links.is_adopted_by_unknown)

    // A link that's broken still counted as a home. Its warning follows any about the parents.
    for at, link in links.child_in {
      if homes[at].family is none {
        @family_ids.warn_of_broken(link.family, link.line, edit tree)
      }
    }
  }
}
