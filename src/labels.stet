// Species names and specimen numbers. Each has just one stored spelling, so that "apis  MELLIFERA"
// can't get a history, or a holotype, apart from that of "Apis mellifera".

// A genus, a species and perhaps a subspecies, as in "Polygonia c-album".
pub type Name = distinct Text where is_name(it)

pub Name is Shown {
  fn text(self) -> Text { Text(self) }
}

pub Name is FromText {
  misfit = "must be a genus, a species and perhaps a subspecies, in up to 200 unaccented letters"
  fn read(text: Str) -> Name? { Name.of(capitalized(single_spaced(text))) }
}

// A name as it's typed in a new record. Its case still counts here, since that's all that tells an
// author from a subspecies.
pub type TypedName = Reading
  where it is :name(_), "must leave out the author, or write the subspecies in lower case"

pub fn TypedName.stored(self) -> Name {
  :name(name) = self else panic("its type rules out an author")
  name
}

// An author isn't refused here, since a FromText type has only one message.
pub type Reading = name(Name) | with_author(Text)

pub Reading is Shown {
  fn text(self) -> Text {
    match self {
      :name(name) => Text(name)
      :with_author(typed) => typed
    }
  }
}

pub Reading is FromText {
  misfit = Name.misfit

  fn read(text: Str) -> Reading? {
    if has_an_author(text) { :with_author(text) } else { :name(try Name.read(text)) }
  }
}

// A name that's all in capitals gives no sign of one.
fn has_an_author(typed: Str) -> Bool {
  third = typed.words().get(2) else return false
  third != third.lower_ascii() and typed != typed.upper_ascii()
}

// A specimen's number in the collection, as in "ENT 1921/44".
pub type SpecimenId = distinct Text where is_specimen_id(it)

pub SpecimenId is Shown {
  fn text(self) -> Text { Text(self) }
}

pub SpecimenId is FromText {
  misfit = "must be up to 100 printable ASCII characters, with a letter or a digit among them"
  fn read(text: Str) -> SpecimenId? { SpecimenId.of(single_spaced(text).upper_ascii()) }
}

// No two labels differ only in their case.
pub proof fn names_have_one_case(a: Name, b: Name) {
  claim if Text(a).lower_ascii() == Text(b).lower_ascii() { a == b }
}

pub proof fn specimen_ids_have_one_case(a: SpecimenId, b: SpecimenId) {
  claim if Text(a).lower_ascii() == Text(b).lower_ascii() { a == b }
}

// Proofs about the tables that have these as keys fail if either function allocates.
fn is_name(text: Str) -> Bool {
  bytes = text.bytes
  3 <= bytes.size <= 200
    and 1 <= bytes.count(byte => byte == ' ') <= 2
    and bytes[0] is 'A'..='Z'
    and bytes[bytes.size - 1] is 'a'..='z'
    and every at in 1..bytes.size {
      bytes[at] is 'a'..='z' or (bytes[at] is ' ' | '-' and bytes[at - 1].is_letter())
    }
}

fn is_specimen_id(text: Str) -> Bool {
  text.size <= 100
    and text.bytes.all(byte => byte is ' '..='~' and byte is not 'a'..='z')
    and text.bytes.any(byte => byte.is_letter() or byte.is_digit())
    and text == text.trim()
    and not text.contains("  ")
}

fn single_spaced(text: Str) -> Text { text.words().list().join(" ") }

fn capitalized(text: Str) -> Text {
  initial = text.first_bytes(1)
  initial.upper_ascii() + text[initial.size..].lower_ascii()
}
