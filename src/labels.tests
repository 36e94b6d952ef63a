test "a name has one spelling" {
  typed = each("Apis mellifera", "apis mellifera", " APIS \t Mellifera\n")
  expect Name.read(typed) == Name("Apis mellifera")
}

test "a name may have a hyphen or a subspecies" {
  typed = each("Polygonia c-album", "Apis mellifera ligustica")
  expect Name.read(typed) == Name(typed)
}

test "what isn't a species name is refused" {
  typed = each(
    "",
    "Apis",
    "Apis sp.",
    "Apis mellifera Linnaeus, 1758",
    "Aedes (Stegomyia) aegypti",
    "Apis -",
    "Äpis mellifera",
    "Apis a b c",
  )
  expect Name.read(typed) is none
}

test "a specimen's number has one spelling" {
  expect SpecimenId.read(each("ENT 1921/44", " ent  1921/44 ")) == SpecimenId("ENT 1921/44")
}

test "what isn't a specimen's number is refused" {
  expect SpecimenId.read(each("", " ", "..", "É1", "A\u{0}")) is none
}

test "labels have a limit on their length" {
  expect Name.read("A " + "b".repeat(198)) is not none
  expect Name.read("A " + "b".repeat(199)) is none
  expect SpecimenId.read("1".repeat(100)) is not none
  expect SpecimenId.read("1".repeat(101)) is none
}

test "a label reads back as itself" (typed: Text) {
  if Name.read("Apis {typed}") is some(name) { expect Name.read("{name}") == name }
  if SpecimenId.read(typed) is some(id) { expect SpecimenId.read("{id}") == id }
}

type Gap = space | spaces | tab

table typed(gap: Gap) -> Str {
  :space  => " "
  :spaces => "   "
  :tab    => "\t"
}

type Letter = u8 where it < 26
type Word = List<(Letter, Bool)> where 1 <= it.size <= 8

// Returns the word in the case that was drawn for each letter, and in lower case.
fn spellings(word: Word) -> (Text, Text) {
  var mixed = "", lower = ""
  for (letter, is_capital) in word {
    mixed.push(letter + if is_capital { 'A' } else { 'a' })
    lower.push(letter + 'a')
  }

  (mixed, lower)
}

test "case and spacing never make a different label" (first: Word, second: Word, gap: Gap) {
  ((genus, plain_genus), (species, plain_species)) = (spellings(first), spellings(second))
  plain = "{plain_genus} {plain_species}"
  edge = each("", typed(gap))
  sent = "{edge}{genus}{typed(gap)}{species}{edge}"
  expect Name.read(sent) is some(name)
    and name == Name.read(plain)
    and "{name}".lower_ascii() == plain
  expect SpecimenId.read(sent) is some(id) and "{id}" == plain.upper_ascii()
}
