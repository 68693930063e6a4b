// Draws the families of two children, with any mix of partners and of lines about pedigree, and
// works out each child's parents. That's written from README.md and NOTES.md, and uses nothing of
// the program's.
import random { Rng }
import ./samples { file_of }
import ./scribe { one_of }

type Verdict = silent | born | ruled_out

// What may be written below a FAMC or a CHIL, and what it says of the HUSB and of the WIFE.
table Detail     | text: Str          | husband: Verdict | wife: Verdict {
  birth          | "PEDI birth"       | :born            | :born
  foster         | "PEDI foster"      | :ruled_out       | :ruled_out
  unknown        | "PEDI unknown"     | :ruled_out       | :ruled_out
  proven         | "STAT proven"      | :silent          | :silent
  disproven      | "STAT disproven"   | :ruled_out       | :ruled_out
  father         | "_FREL Natural"    | :born            | :silent
  stepfather     | "_FREL Step"       | :ruled_out       | :silent
  unknown_father | "_FREL Unknown"    | :ruled_out       | :silent
  mother         | "_MREL Biological" | :silent          | :born
  stepmother     | "_MREL Step"       | :silent          | :ruled_out
  adopted_mother | "_MREL Adopted"    | :silent          | :ruled_out
}

// A line that puts a child in a family, with all that it says of the HUSB and of the WIFE.
data Link {
  child: Size,
  family: Size,
  line: Size,
  of_husband: List<Verdict>,
  of_wife: List<Verdict>,
}

data Listing { family: Size, adult: Size, is_wife: Bool }

pub data Household {
  lines: List<Text> = [],
  sexes: List<Text> = [],
  listings: List<Listing> = [],
  famc_links: List<Link> = [],
  chil_links: List<Link> = [],
  adopted_by_unknown: List<Size> = [],
  empty_pointer_lines: List<Size> = [],
}

const adults = 4
const children = 2
const families = 3

fn Household.add_link(edit self, edit rng: Rng, text: Str, child: Size, family: Size) -> Link {
  @lines.push(text)
  var link = Link { child, family, line: @lines.size, of_husband: [], of_wife: [] }
  for _ in 0..one_of(edit rng, [0, 1, 1, 2]) {
    detail = one_of(edit rng, [one_of(edit rng, Detail.all), :stepfather, :stepmother])
    @lines.push("2 {detail.text}")
    link.of_husband.push(detail.husband)
    link.of_wife.push(detail.wife)
  }

  link
}

// Draws a family, and a pointer to it for the next line. One that the pointer doesn't name gets a
// number of its own, and has no partners.
fn Household.draw_pointer(edit self, edit rng: Rng) -> (Size, Text) {
  family = rng.below(families)
  if rng.chance(0.7) { return (family, "@F{family}@") }
  is_empty = rng.chance(0.3)
  if is_empty { @empty_pointer_lines.push(@lines.size + 1) }
  (families + @lines.size, if is_empty { "" } else { "@VOID@" })
}

fn Household.add_child(edit self, edit rng: Rng, child: Size) {
  @lines.push("0 @C{child}@ INDI")
  for _ in 0..rng.below(4) {
    if rng.chance(0.75) {
      (family, pointer) = @draw_pointer(edit rng)
      link = @add_link(edit rng, "1 FAMC {pointer}", child, family)
      @famc_links.push(link)
      continue
    }

    (tag, verdict) = one_of(edit rng, [("BIRT", Verdict.born), ("ADOP", Verdict.ruled_out)])
    @lines.push("1 {tag}")
    (family, pointer) = @draw_pointer(edit rng)
    @lines.push("2 FAMC {pointer}")
    @famc_links.push(Link {
      child,
      family,
      line: @lines.size,
      of_husband: [verdict],
      of_wife: [verdict],
    })
  }

  if rng.chance(0.25) {
    @lines.push("1 ADOP Y")
    @adopted_by_unknown.push(child)
  }
}

fn Household.add_family(edit self, edit rng: Rng, family: Size) {
  @lines.push("0 @F{family}@ FAM")
  tags =
    one_of(edit rng, ["HUSB WIFE", "HUSB WIFE", "WIFE HUSB", "HUSB", "WIFE", "WIFE HUSB WIFE", ""])
  for tag in tags.words() {
    adult = rng.below(adults)
    @lines.push("1 {tag} @A{adult}@")
    @listings.push(Listing { family, adult, is_wife: tag == "WIFE" })
  }

  for child in 0..children {
    if rng.chance(0.5) { continue }
    link = @add_link(edit rng, "1 CHIL @C{child}@", child, family)
    @chil_links.push(link)
  }
}

pub fn Household.draw(seed: u64) -> Household {
  var rng = random.new(seed), household = Household {}
  for adult in 0..adults {
    sex = one_of(edit rng, ["F", "M", "U"])
    household.lines.append(["0 @A{adult}@ INDI", "1 SEX {sex}"])
    household.sexes.push(sex)
  }

  var order = List.filled_by(families + children, at => at)
  rng.shuffle(edit order)
  for at in order {
    if at < families {
      household.add_family(edit rng, at)
    } else {
      household.add_child(edit rng, at - families)
    }
  }

  household
}

pub fn Household.file(self) -> Text { file_of([@lines.join("|")]) }

// A child has one link to each of its families. That's at the first FAMC, or else the first CHIL.
fn Household.links_of(self, child: Size) -> List<Link> {
  var links = List<Link>()
  for link in (@famc_links + @chil_links).filter(link => link.child == child) {
    if edit links.first_where(known => known.family == link.family) is some(known) {
      known.of_husband.extend(link.of_husband)
      known.of_wife.extend(link.of_wife)
    } else {
      links.push(link)
    }
  }

  links
}

data Parent { line: Size, adult: Size, role: Text, is_stated: Bool }

// The family's partners whom the link doesn't rule out.
fn Household.given_by(self, link: Link) -> List<Parent> {
  listings = @listings.filter(listing => listing.family == link.family)
  listings.filter_map(listing => {
    said = listings
      .filter(other => other.adult == listing.adult)
      .flat_map(other => if other.is_wife { link.of_wife } else { link.of_husband })
    if said.has(:ruled_out) { return none }
    sex = @sexes[listing.adult]
    role = if sex == "F" or (sex == "U" and listing.is_wife) { "mother" } else { "father" }
    Parent { line: link.line, adult: listing.adult, role, is_stated: said.has(:born) }
  })
}

// Each child, with each adult who's stated to be its birth parent and isn't ruled out there.
pub fn Household.stated_parents(self) -> List<(Text, Text)> {
  var stated = List<(Text, Text)>()
  for child in 0..children {
    for parent in @links_of(child).flat_map(link => @given_by(link)) {
      if parent.is_stated { stated.push(("@C{child}@", "@A{parent.adult}@")) }
    }
  }

  stated
}

// What the program should say. Each begins with its line, as in "16: @A0@ is the mother of @C0@".
pub data Due { parents: Set<Text> = Set(), warnings: List<Text> = [] }

// Call this once the child's parents are in.
fn Due.warn_of_family(edit self, line: Size, child: Size) {
  has_parent = @parents.any(parent => parent.ends_with("@C{child}@"))
  outcome = if has_parent { "some possible parents aren't used" } else { "no parents are used" }
  @warnings.push("{line}: it isn't clear which family @C{child}@ was born into, so {outcome}")
}

// Also returns the line of any warning that the child's family isn't clear.
fn Household.parents_of(self, child: Size) -> (List<Parent>, Size?) {
  (links, is_adopted) = (@links_of(child), @adopted_by_unknown.has(child))
  whole = links.filter(link => not (link.of_husband + link.of_wife).has(:ruled_out))
  stated = whole.filter(link => (link.of_husband + link.of_wife).has(:born))
  var own = List<Parent>()
  if stated is [only] {
    own = @given_by(only)
  } else if whole is [only] and not is_adopted {
    own = @given_by(only)
  } else if (stated + whole).first() is some(first) {
    return ([], first.line)
  }

  given = links.filter(link => not whole.has(link)).flat_map(link => @given_by(link))
  stated_adults = given.filter(parent => parent.is_stated).map(parent => parent.adult)
  once = given.filter(
    parent => given.all(other => other.adult != parent.adult or other.line >= parent.line)
  )
  (own_roles, own_adults) = (own.map(parent => parent.role), own.map(parent => parent.adult))
  taken = once
    .filter(parent => not own_adults.has(parent.adult))
    .filter(parent => stated_adults.has(parent.adult) or not own_roles.has(parent.role))
  unclear = taken.filter(parent => is_adopted and not stated_adults.has(parent.adult))
  (own + taken.filter(parent => not unclear.has(parent)), unclear.map(parent => parent.line).min())
}

pub fn Household.due(self) -> Due {
  var due = Due {}
  for line in @empty_pointer_lines {
    due.warnings.push("{line}: \"\" points to no record of the right kind, so this link isn't used")
  }

  for child in 0..children {
    (parents, unclear_line) = @parents_of(child)
    for role in ["mother", "father"] {
      alike = parents.filter(parent => parent.role == role)
      first = alike.min_by(parent => parent.line) else continue
      if alike.all(parent => parent.adult == first.adult) {
        due.parents.add("{first.line}: @A{first.adult}@ is the {role} of @C{child}@")
      } else {
        due.warnings.push(
          "{first.line}: it isn't clear who the {role} of @C{child}@ is, so no {role} is used"
        )
      }
    }

    if unclear_line is some(line) { due.warn_of_family(line, child) }
  }

  due
}
