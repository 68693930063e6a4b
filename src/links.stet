// Works out who belongs to each family, from pointers that may come before what they point to.
import ./gedcom { Node }
import ./tree { Child, Partner, Role, Tree }

// How a child belongs to a family. Where two lines disagree, the later case here wins.
type Pedigree = unstated | by_birth | not_by_birth

data Membership { family: Text, line: Size, pedigree: Pedigree }
data PartnerLink { person: Text, family: Size, role: Role, line: Size }
data ChildLink { person: Text, membership: Membership }

// What a person's own record says.
data PersonLinks {
  role: Role?,
  is_adopted_by_unknown: Bool = false,
  child_in: List<Membership> = [],
  partner_in: List<(Text, Size)> = [],
}

// What each id leads to. An id that several records share leads to none of them.
type Target = record(Size) | damaged | several
type Ids { targets: Map<Text, Target> = Map() }

pub type Links {
  person_ids: Ids = Ids {},
  family_ids: Ids = Ids {},
  people: List<PersonLinks> = [],
  partners: List<PartnerLink> = [],
  children: List<ChildLink> = [],
}

pub fn Links.new() -> Links { Links {} }

// GEDCOM 7's pointer to nobody.
const void = "@VOID@"

// A record with no id gets a key that no pointer can have.
fn key_of(record: Node) -> Text { record.id() else "\n{record.number()}" }

fn Ids.add(edit self, record: Node, target: Target) {
  key = key_of(record)
  @targets[key] = if @targets.has(key) { :several } else { target }
}

fn Ids.find(self, id: Str, line: Size, edit tree: Tree) -> Size? {
  problem = match @targets.get(id) {
    some(:record(position)) => return position
    some(:damaged) => "a record that's left out"
    some(:several) => "more than one record"
    none => "no record of the right kind"
  }

  if id != void {
    tree.warn(line, "\"{id}\" points to {problem}, so this link isn't used")
  }

  none
}

fn stronger(a: Pedigree, b: Pedigree) -> Pedigree {
  if Int(a) > Int(b) { a } else { b }
}

// _FREL and _MREL are Family Tree Maker's tags for how a child is related to each parent.
table pedigree_of(tag: Str, value: Str) -> Pedigree {
  "PEDI" or "_FREL" or "_MREL" | "BIRTH" or "NATURAL" or "BIOLOGICAL" => :by_birth
  "PEDI" or "_FREL" or "_MREL" | _                                    => :not_by_birth
  "STAT"                       | "CHALLENGED" or "DISPROVEN"          => :not_by_birth
  _                            | _                                    => :unstated
}

fn stated_pedigree(link: Node) -> Pedigree {
  var pedigree = Pedigree.unstated
  for detail in link.children() {
    pedigree = stronger(pedigree, pedigree_of(detail.tag(), detail.keyword()))
  }

  pedigree
}

fn PersonLinks.join(edit self, take membership: Membership) {
  if edit @child_in.first_where(known => known.family == membership.family) is some(known) {
    known.pedigree = stronger(known.pedigree, membership.pedigree)
  } else {
    @child_in.push(membership)
  }
}

fn PersonLinks.join_by(edit self, link: Node, pedigree: Pedigree) {
  @join(Membership { family: link.value(), line: link.number(), pedigree })
}

// Call this for each person, in the tree's order.
pub fn Links.add_person(edit self, record: Node) {
  @person_ids.add(record, :record(@people.size))
  var person = PersonLinks { role: none }
  for node in record.children() {
    match node.tag() {
      "SEX" if node.keyword() == "F" => person.role = :mother
      "SEX" if node.keyword() == "M" => person.role = :father
      "FAMS" => person.partner_in.push((node.value(), node.number()))
      "FAMC" => person.join_by(node, stated_pedigree(node))
      "BIRT" => for link in node.tagged("FAMC") { person.join_by(link, :by_birth) }
      "ADOP" => {
        links = node.tagged("FAMC")
        if links.is_empty() { person.is_adopted_by_unknown = true }
        for link in links { person.join_by(link, :not_by_birth) }
      }
      else => {}
    }
  }

  @people.push(person)
}

pub fn Links.add_family(edit self, record: Node, family: Size) {
  @family_ids.add(record, :record(family))
  for node in record.children() {
    line = node.number()
    match node.tag() {
      "HUSB" => @partners.push(PartnerLink { person: node.value(), family, role: :father, line })
      "WIFE" => @partners.push(PartnerLink { person: node.value(), family, role: :mother, line })
      "CHIL" => {
        membership = Membership { family: key_of(record), line, pedigree: stated_pedigree(node) }
        @children.push(ChildLink { person: node.value(), membership })
      }
      else => {}
    }
  }
}

// A damaged record still has its id, so a pointer to that isn't taken for one to another record.
pub fn Links.add_damaged(edit self, first: Node) {
  if first.tag() == "INDI" { @person_ids.add(first, :damaged) }
  if first.tag() == "FAM" { @family_ids.add(first, :damaged) }
}

// Returns the family that the person was born into, if the file says which that is.
fn PersonLinks.birth_family(self, name: Str, edit tree: Tree) -> Membership? {
  stated = @child_in.filter(link => link.pedigree is :by_birth)
  candidates = if stated.is_empty() {
    @child_in.filter(link => link.pedigree is :unstated)
  } else {
    stated
  }

  first = try candidates.first()
  if candidates.size == 1 and (first.pedigree is :by_birth or not @is_adopted_by_unknown) {
    return first
  }

  tree.warn(first.line, "it isn't clear which family {name} was born into, so no parents are used")
  none
}

// Gives each family its partners, and the children who were born to them.
pub fn Links.resolve(edit self, edit tree: Tree) {
  for link in @partners {
    person = @person_ids.find(link.person, link.line, edit tree) else continue

    // HUSB and WIFE don't have to be a man and a woman.
    role = @people[person].role else link.role
    edit partners = tree.families[link.family].partners
    if not partners.any(known => known.person == person and known.role == role) {
      partners.push(Partner { person, role, line: link.line })
    }
  }

  for link in @children {
    person = @person_ids.find(link.person, link.membership.line, edit tree) else continue
    @people[person].join(link.membership)
  }

  for person, links in @people {
    for (id, line) in links.partner_in {
      family = @family_ids.find(id, line, edit tree) else continue
      if not tree.families[family].partners.any(partner => partner.person == person) {
        tree.warn(line, "{id} doesn't have this person as HUSB or WIFE, so this link isn't used")
      }
    }

    born_into = links.birth_family(tree.people[person].label, edit tree)
    for link in links.child_in {
      family = @family_ids.find(link.family, link.line, edit tree) else continue
      if born_into == link {
        tree.families[family].children.push(Child { person, line: link.line })
      }
    }
  }
}
