// What was in force on a date.
part of catalog

// Every record is in force by this date, so it gives the catalog as it is now.
pub const latest: Date = Date { year: 9999, month: 12, day: 31 }

// What a publication can cite.
pub type Subject = name(Name) | specimen(SpecimenId)

// Returns the cited name itself, or the specimen's latest identification. It's none if the subject
// wasn't yet on record.
pub fn Catalog.name_on(self, subject: Subject, date: Date) -> Name? {
  claim result == @named(subject, date)

  match subject {
    :name(name) => if (try @names.get(name)) <= date { name } else { none }
    :specimen(id) => @identification_on(id, date)?.name
  }
}

// Says whether the subject is on record, from any date.
pub fn Catalog.has(self, subject: Subject) -> Bool {
  claim if @has_no_gaps() { result == @is_on_record(subject, latest) }

  match subject {
    :name(name) => @names.has(name)
    :specimen(id) => @identifications.count_under(id) > 0
  }
}

// An identification without its note, which is slow to copy.
data Opinion { name: Name, date: Date, last_batch: Int }

fn Identification.opinion(self) -> Opinion {
  Opinion { name: @name, date: @stamp.date, last_batch: @stamp.last_batch }
}

fn Catalog.identification_on(self, specimen: SpecimenId, date: Date) -> Opinion? {
  claim result == standing_on(@identifications, specimen, date)?.opinion()

  var standing: Opinion? = none
  for number in 0..@identifications.count_under(specimen) {
    invariant standing == latest_identification(@identifications, specimen, date, number)?.opinion()

    // `State.rules` proves that no change leaves a gap, so the next line doesn't panic.
    prove if @has_no_gaps() { @identifications.row((specimen, number)) is not none }
    opinion = @identifications.read((specimen, number), it => it.opinion())
      else panic("numbers have no gaps")
    if opinion.date > date { continue }
    if standing is some(other) and other.date > opinion.date { continue }
    standing = opinion
  }

  standing
}

// Returns the name that this one gave way to, or none if it wasn't a synonym.
pub fn Catalog.senior_on(self, name: Name, date: Date) -> Name? {
  claim result == senior_of(@rulings, name, date)

  @ruling_in_force(name, date)?.senior
}

fn Catalog.ruling_in_force(self, name: Name, date: Date) -> Ruling? {
  claim result == ruling_on(@rulings, name, date)

  for number in reverse 0..@rulings.count_under(name) {
    invariant ruling_on(@rulings, name, date) == last_ruling(@rulings, name, date, number)

    ruling = @ruling(name, number)
    if ruling.stamp.date <= date { return ruling }
  }

  none
}

fn Catalog.ruling(self, name: Name, number: Int) -> Ruling {
  require 0 <= number < @rulings.count_under(name)

  claim @rulings.row((name, number)) == result

  // `State.rules` proves that no change leaves a gap, so the next line doesn't panic.
  prove if @has_no_gaps() { @rulings.row((name, number)) is not none }
  @rulings.get((name, number)) else panic("numbers have no gaps")
}

// Follows synonyms from `name`, which comes first in the result. The accepted name comes last.
pub fn Catalog.chain_on(self, name: Name, date: Date) -> List<Name> {
  claim is_chain(@rulings, name, date, result)

  var chain: List<Name> = [name]
  while @senior_on(chain[chain.size - 1], date) is some(senior) { chain.push(senior) }

  chain
}

// Returns the holotypes for a citation's `now`, with none for a name that has none.
pub fn Catalog.holotypes_now(self, chain: [Name]) -> List<SpecimenId?> {
  claim result.size == chain.size
  claim every at, name in chain { result[at] == @holotypes.row(name)?.specimen }

  chain.map(name => @holotypes.get(name)?.specimen)
}

// Returns the holotypes for a citation's `then`, with none for a name that didn't yet have one.
pub fn Catalog.holotypes_then(
  self,
  subject: Subject,
  chain: [Name],
  date: Date,
) -> List<SpecimenId?> {
  claim result.size == chain.size
  claim every at, name in chain { result[at] == @shown_for(name, subject, chain, date) }

  followed = @last_batch_followed(subject, chain, date)
  chain.map(name => {
    holotype = try @holotypes.get(name)
    if holotype.stamp.date > date { return none }

    // If all of the chain's records are from before a batch, it may have been cited already, and
    // the batch mustn't change that answer.
    if holotype.is_late and followed < holotype.stamp.last_batch { return none }
    holotype.specimen
  })
}

// Returns the highest `last_batch` among the records that make this the subject's chain.
fn Catalog.last_batch_followed(self, subject: Subject, chain: [Name], date: Date) -> Int {
  claim every batch: Int {
    (batch <= result) == @follows_since(subject, chain, date, batch)
  }

  var last = 0
  if subject is :specimen(id) and @identification_on(id, date) is some(opinion) {
    last = max(last, opinion.last_batch)
  }

  for name in chain {
    if @ruling_in_force(name, date) is some(ruling) { last = max(last, ruling.stamp.last_batch) }
  }

  last
}
