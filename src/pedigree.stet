// What the details of a child's link to a family say of each partner.
import ./gedcom { Node }
import ./tree { Side }

// How a child is related to a partner. Where two lines disagree, the later case here wins.
pub type Pedigree = unstated | by_birth | not_by_birth

fn stronger(a: Pedigree, b: Pedigree) -> Pedigree {
  if Int(a) > Int(b) { a } else { b }
}

// How a child is related to each side of one family.
pub data Pedigrees { husband: Pedigree = :unstated, wife: Pedigree = :unstated }

pub fn Pedigrees.both(pedigree: Pedigree) -> Pedigrees {
  Pedigrees { husband: pedigree, wife: pedigree }
}

pub fn Pedigrees.add(edit self, other: Pedigrees) {
  @husband = stronger(@husband, other.husband)
  @wife = stronger(@wife, other.wife)
}

pub fn Pedigrees.on(self, side: Side) -> Pedigree {
  match side {
    :husband => @husband
    :wife => @wife
    :both => stronger(@husband, @wife)
  }
}

// _FREL and _MREL are Family Tree Maker's tags for how a child is related to each parent.
table pedigree_of(tag: Str, value: Str, may_be_cut: Bool) -> Pedigree {
  "PEDI" or "_FREL" or "_MREL" | "BIRTH" or "NATURAL" or "BIOLOGICAL" | _    => :by_birth
  "PEDI" or "_FREL" or "_MREL" | _                                    | _    => :not_by_birth
  "STAT"                       | "CHALLENGED" or "DISPROVEN"          | _    => :not_by_birth
  "STAT"                       | _                                    | true => :not_by_birth
  _                            | _                                    | _    => :unstated
}

pub fn stated_pedigrees(link: Node) -> Pedigrees {
  var pedigrees = Pedigrees {}
  for detail in link.children() {
    pedigree = pedigree_of(detail.tag(), detail.keyword(), detail.may_be_cut())
    pedigrees.add(match detail.tag() {
      "_FREL" => Pedigrees { husband: pedigree }
      "_MREL" => Pedigrees { wife: pedigree }
      else => Pedigrees.both(pedigree)
    })
  }

  pedigrees
}
