// The collection's records. They're only ever added, so a correction is a later record.
part terms, proofs/past, proofs/loops, proofs/batches

import time { Date }
import server/store
import ./labels { Name, SpecimenId }

pub type Note = Text where it.char_count() <= 1_000

// When a record took effect, who entered it, and why.
pub data Stamp {
  date: Date,
  recorded_by: Text,
  note: Note,
  entered: Date? = none,  // The day on which its batch was saved, if it came in one.

  // The catalog's `last_batch` as it was entered. So it's n or more just if the record came in
  // batch n or after it.
  last_batch: Int = 0,
}

pub data Identification { name: Name, stamp: Stamp }

// Makes a name a synonym of `senior`. With none, it reverses the ruling before it.
pub data Ruling { senior: Name?, stamp: Stamp }

// It's late if a batch gave it to a name that was already on record.
pub data Holotype { specimen: SpecimenId, stamp: Stamp, is_late: Bool = false }

pub type Identifications = store.Table<(SpecimenId, Int), Identification>
pub type Rulings = store.Table<(Name, Int), Ruling>

pub type Catalog {
  // The earliest date of any record that mentions each name.
  pub readonly names: store.Table<Name, Date> = store.Table(),

  // A specimen's identifications and a name's rulings are numbered from 0, as they're entered. The
  // rulings are also oldest first, but the identifications needn't be. Each is a row of its own, so
  // that saving one doesn't write the earlier ones again.
  pub readonly identifications: Identifications = store.Table(),
  pub readonly rulings: Rulings = store.Table(),
  pub readonly holotypes: store.Table<Name, Holotype> = store.Table(),

  // No record is for a later day. Once the catalog is live, only a batch can add one for an earlier
  // day.
  pub readonly first_open_day: Date = Date { year: 0, month: 1, day: 1 },

  // Until the catalog is live, its earlier history is being entered, and it answers no citations.
  pub readonly is_live: Bool = false,

  // Batches have rising numbers, since dates can't order those of one day. Any that were saved
  // before there were numbers count as 0.
  pub readonly last_batch: Int = 0,
}

pub Catalog is store.Tables

pub fn Catalog.new() -> Catalog { Catalog {} }

pub type Refusal =
  | date_closed
  | ruled_later
  | date_needed
  | undated_in_batch
  | future_date
  | not_live
  | already_on_record
  | unknown_name
  | unknown_specimen
  | already_a_synonym
  | not_a_synonym
  | synonym_loop
  | has_a_holotype

// ## What was in force on a date

// Every record is in force by this date, so it gives the catalog as it is now.
pub const latest: Date = Date { year: 9999, month: 12, day: 31 }

// What a publication can cite.
pub type Subject = name(Name) | specimen(SpecimenId)

// Returns the cited name itself, or the specimen's latest identification. It's none if the subject
// wasn't yet on record.
pub fn Catalog.name_on(self, subject: Subject, date: Date) -> Name? {
  claim result == @named(subject, date)

  match subject {
    :name(name) => if (try @names.get(name)) <= date { name } else { none }
    :specimen(id) => @identification_on(id, date)?.name
  }
}

// Says whether the subject is on record, from any date.
pub fn Catalog.has(self, subject: Subject) -> Bool {
  claim if @has_no_gaps() { result == @is_on_record(subject, latest) }

  match subject {
    :name(name) => @names.has(name)
    :specimen(id) => @identifications.count_under(id) > 0
  }
}

// An identification without its note, which is slow to copy.
data Opinion { name: Name, date: Date, last_batch: Int }

fn Identification.opinion(self) -> Opinion {
  Opinion { name: @name, date: @stamp.date, last_batch: @stamp.last_batch }
}

fn Catalog.identification_on(self, specimen: SpecimenId, date: Date) -> Opinion? {
  claim result == standing_on(@identifications, specimen, date)?.opinion()

  var standing: Opinion? = none
  for number in 0..@identifications.count_under(specimen) {
    invariant standing == latest_identification(@identifications, specimen, date, number)?.opinion()

    // `State.rules` proves that no change leaves a gap, so the next line doesn't panic.
    prove if @has_no_gaps() { @identifications.row((specimen, number)) is not none }
    opinion = @identifications.read((specimen, number), it => it.opinion())
      else panic("numbers have no gaps")
    if opinion.date > date { continue }
    if standing is some(other) and other.date > opinion.date { continue }
    standing = opinion
  }

  standing
}

// Returns the name that this one gave way to, or none if it wasn't a synonym.
pub fn Catalog.senior_on(self, name: Name, date: Date) -> Name? {
  claim result == senior_of(@rulings, name, date)

  @ruling_in_force(name, date)?.senior
}

fn Catalog.ruling_in_force(self, name: Name, date: Date) -> Ruling? {
  claim result == ruling_on(@rulings, name, date)

  for number in reverse 0..@rulings.count_under(name) {
    invariant ruling_on(@rulings, name, date) == last_ruling(@rulings, name, date, number)

    ruling = @ruling(name, number)
    if ruling.stamp.date <= date { return ruling }
  }

  none
}

fn Catalog.ruling(self, name: Name, number: Int) -> Ruling {
  require 0 <= number < @rulings.count_under(name)

  claim @rulings.row((name, number)) == result

  // `State.rules` proves that no change leaves a gap, so the next line doesn't panic.
  prove if @has_no_gaps() { @rulings.row((name, number)) is not none }
  @rulings.get((name, number)) else panic("numbers have no gaps")
}

// Follows synonyms from `name`, which comes first in the result. The accepted name comes last.
pub fn Catalog.chain_on(self, name: Name, date: Date) -> List<Name> {
  claim is_chain(@rulings, name, date, result)

  var chain: List<Name> = [name]
  while @senior_on(chain[chain.size - 1], date) is some(senior) { chain.push(senior) }

  chain
}

// Returns the holotypes for a citation's `then`, with none for a name that didn't yet have one.
pub fn Catalog.holotypes_on(
  self,
  subject: Subject,
  chain: [Name],
  date: Date,
) -> List<SpecimenId?> {
  claim result.size == chain.size
  claim every at, name in chain { result[at] == @shown_for(name, subject, chain, date) }

  followed = @last_batch_followed(subject, chain, date)
  chain.map(name => {
    holotype = try @holotypes.get(name)
    if holotype.stamp.date > date { return none }

    // If all of the chain's records are from before a batch, it may have been cited already, and
    // the batch mustn't change that answer.
    if holotype.is_late and followed < holotype.stamp.last_batch { return none }
    holotype.specimen
  })
}

// Returns the highest `last_batch` among the records that make this the subject's chain.
fn Catalog.last_batch_followed(self, subject: Subject, chain: [Name], date: Date) -> Int {
  claim every batch: Int {
    (batch <= result) == @follows_since(subject, chain, date, batch)
  }

  var last = 0
  if subject is :specimen(id) and @identification_on(id, date) is some(opinion) {
    last = max(last, opinion.last_batch)
  }

  for name in chain {
    if @ruling_in_force(name, date) is some(ruling) { last = max(last, ruling.stamp.last_batch) }
  }

  last
}

// ## Following synonyms over many days at once

// A name, on the days from `from` up to but not including `until`. With none, they never end.
data Span { name: Name, from: Date, until: Date? }

// Says whether following synonyms from `name` meets `target` on `from` or on any later day. It
// follows each link for all of its days together, so a long chain isn't walked again for each date.
// It stops at any name in `dead_ends`, which the caller knows not to lead there.
fn Catalog.ever_leads_to(
  self,
  name: Name,
  target: Name,
  from: Date,
  dead_ends: store.Table<Name, Date>,
) -> Bool {
  spec may_stop = none_leads_to(@rulings, dead_ends, target)
  claim if may_stop { result == leads_to_from(@rulings, name, target, from) }

  var pending: List<Span> = [Span { name, from, until: none }]
  while pending.pop() is some(span) {
    invariant every left in pending { left.covers(left.from) }
    invariant every date: Date {
      if may_stop {
        any_leads_to(@rulings, pending, target, date)
          == (from <= date and leads_to(@rulings, name, target, date))
      }
    }

    prove every date: Date { leads_by_its_senior(@rulings, span.name, target, date) } by {
      one_link_on(@rulings, span.name, target, date)
    }

    if span.name == target { return true }
    if not dead_ends.has(span.name) { pending.append(@seniors_during(span)) }
  }

  false
}

// Returns each name that the span's own gives way to, with the span's days on which it does.
fn Catalog.seniors_during(self, span: Span) -> List<Span> {
  claim every senior in result { senior.covers(senior.from) }
  claim every name: Name, date: Date {
    holds(result, name, date)
      == (span.covers(date) and senior_of(@rulings, span.name, date) == name)
  }

  var seniors = List<Span>(), until = span.until
  for number in reverse 0..@rulings.count_under(span.name) {
    // The span's days from `until` on are done, and the rulings that are left decide the others.
    invariant every senior in seniors { senior.covers(senior.from) }
    invariant every name: Name, date: Date {
      holds(seniors, name, date)
        == (span.covers(date)
          and not is_before(date, until)
          and senior_of(@rulings, span.name, date) == name)
    }

    invariant every date: Date {
      if span.from <= date and is_before(date, until) {
        span.covers(date)
          and senior_of(@rulings, span.name, date)
            == last_ruling(@rulings, span.name, date, number)?.senior
      }
    }

    ruling = @ruling(span.name, number)
    from = max(ruling.stamp.date, span.from)
    if until is some(end) and end <= from { continue }
    if ruling.senior is some(name) { seniors.push(Span { name, from, until }) }
    until = from
    if from == span.from { break }
  }

  seniors
}

// ## Adding records

// Returns the day on which a new record takes effect, given the one that its author asked for.
pub fn Catalog.effective_date(self, asked: Date?, today: Date) -> Date {
  claim succeeds
    == if @is_live { asked is none or asked == today } else { asked is some(day) and day <= today }
  claim if succeeds {
    result <= today and if @is_live { result == today } else { asked == result }
  }

  // A forgotten date mustn't mean today while history is being entered, since the record would then
  // override every later opinion, for good.
  if asked is none and not @is_live { fail Refusal.date_needed }
  date = asked else today
  if date > today { fail Refusal.future_date }
  if date < today and @is_live { fail Refusal.date_closed }
  date
}

pub fn Catalog.identify(edit self, specimen: SpecimenId, name: Name, stamp: Stamp) {
  spec added = Identification { name, stamp }
  claim succeeds == (old self).is_open(stamp.date)

  // No record shuts out any of the earlier history's identifications.
  claim if not old @is_live { succeeds }
  claim if succeeds {
    adds_identification(old @identifications, @identifications, specimen, added)
      and adds_names(old @names, @names, [name], stamp.date)
      and identical(self, Catalog {
        ..old self,
        names: @names,
        identifications: @identifications,
        first_open_day: max(old @first_open_day, stamp.date),
      })
  } else {
    identical(self, old self)
  }

  claim if (old self).knows_its_names() { @knows_its_names() }
  claim if (old self).knows_its_batches() and stamp.last_batch == @last_batch {
    @knows_its_batches()
  }

  claim if (old self).has_no_gaps() { @has_no_gaps() }
  claim @keeps_past_of(old self)

  @check_open(stamp.date)
  @mention(name, stamp.date)
  add_identification(edit @identifications, specimen, Identification { name, stamp })
  @first_open_day = max(@first_open_day, stamp.date)
}

pub fn Catalog.declare_synonym(edit self, junior: Name, senior: Name, stamp: Stamp) {
  claim succeeds
    == ((old self).may_rule(junior, stamp.date)
      and senior_of(old @rulings, junior, stamp.date) is none
      and not leads_to_from(old @rulings, senior, junior, stamp.date))
  claim if succeeds {
    adds_ruling(old @rulings, @rulings, junior, Ruling { senior, stamp })
      and adds_names(old @names, @names, [junior, senior], stamp.date)
      and identical(self, Catalog {
        ..old self,
        names: @names,
        rulings: @rulings,
        first_open_day: max(old @first_open_day, stamp.date),
      })
  } else {
    identical(self, old self)
  }

  claim if (old self).is_sound() { @is_sound() }
  claim if (old self).knows_its_names() { @knows_its_names() }
  claim if (old self).knows_its_batches() and stamp.last_batch == @last_batch {
    @knows_its_batches()
  }

  claim if (old self).has_no_gaps() { @has_no_gaps() }
  claim @keeps_past_of(old self)

  @check_may_rule(junior, stamp.date)
  if @senior_on(junior, stamp.date) is not none { fail Refusal.already_a_synonym }

  // This will be the name's last ruling, so it stands on every later day too.
  if @ever_leads_to(senior, junior, stamp.date, dead_ends: store.Table()) {
    fail Refusal.synonym_loop
  }

  @mention(junior, stamp.date)
  @mention(senior, stamp.date)
  add_ruling(edit @rulings, junior, Ruling { senior, stamp })
  proof no_new_loop(old self, @rulings, junior, Ruling { senior, stamp })
  @first_open_day = max(@first_open_day, stamp.date)
}

pub fn Catalog.reverse_synonym(edit self, name: Name, stamp: Stamp) {
  claim succeeds
    == ((old self).may_rule(name, stamp.date)
      and (old @names).row(name) is not none
      and senior_of(old @rulings, name, stamp.date) is not none)

  // No curator is stuck with a mistaken synonym.
  claim if (old self).knows_its_names()
      and (old self).has_nothing_later()
      and old @first_open_day <= stamp.date
      and senior_of(old @rulings, name, stamp.date) is not none {
    succeeds
  }

  claim if succeeds {
    adds_ruling(old @rulings, @rulings, name, Ruling { senior: none, stamp })
      and identical(self, Catalog {
        ..old self,
        rulings: @rulings,
        first_open_day: max(old @first_open_day, stamp.date),
      })
  } else {
    identical(self, old self)
  }

  claim if (old self).is_sound() { @is_sound() }
  claim if (old self).knows_its_names() { @knows_its_names() }
  claim if (old self).knows_its_batches() and stamp.last_batch == @last_batch {
    @knows_its_batches()
  }

  claim if (old self).has_no_gaps() { @has_no_gaps() }
  claim @keeps_past_of(old self)

  @check_may_rule(name, stamp.date)
  if not @names.has(name) { fail Refusal.unknown_name }
  if @senior_on(name, stamp.date) is none { fail Refusal.not_a_synonym }
  add_ruling(edit @rulings, name, Ruling { senior: none, stamp })
  proof no_new_loop(old self, @rulings, name, Ruling { senior: none, stamp })
  @first_open_day = max(@first_open_day, stamp.date)
}

// This can't be undone, so the name and the specimen have to be on record by its date, which
// catches most typing mistakes.
pub fn Catalog.record_holotype(edit self, name: Name, specimen: SpecimenId, stamp: Stamp) {
  claim succeeds
    == ((old self).is_open(stamp.date)
      and (old self).is_on_record(:name(name), stamp.date)
      and (old self).is_on_record(:specimen(specimen), stamp.date)
      and (old @holotypes).row(name) is none)
  claim if succeeds {
    @holotypes.row(name) == Holotype { specimen, stamp }
      and @holotypes.differs_only_at(old @holotypes, name)
      and identical(self, Catalog {
        ..old self,
        holotypes: @holotypes,
        first_open_day: max(old @first_open_day, stamp.date),
      })
  } else {
    identical(self, old self)
  }

  @check_open(stamp.date)
  if @name_on(:name(name), stamp.date) is none { fail Refusal.unknown_name }
  if @name_on(:specimen(specimen), stamp.date) is none { fail Refusal.unknown_specimen }
  if @holotypes.has(name) { fail Refusal.has_a_holotype }
  @holotypes.insert(name, Holotype { specimen, stamp })
  @first_open_day = max(@first_open_day, stamp.date)
}

fn add_identification(edit rows: Identifications, specimen: SpecimenId, added: Identification) {
  claim adds_identification(old rows, rows, specimen, added)
  claim if numbers_identifications(old rows) { numbers_identifications(rows) }

  number = rows.count_under(specimen)
  rows.insert((specimen, number), added)

  // The earlier rows say what they did before.
  prove every other: SpecimenId, date: Date {
    latest_identification(rows, other, date, (old rows).count_in(:under(other)))
      == standing_on(old rows, other, date)
  }
}

fn add_ruling(edit rows: Rulings, name: Name, added: Ruling) {
  claim adds_ruling(old rows, rows, name, added)
  claim if numbers_rulings(old rows) { numbers_rulings(rows) }
  claim every other: Name {
    rows.count_in(:under(other))
      == (old rows).count_in(:under(other)) + if other == name { 1 } else { 0 }
  }

  number = rows.count_under(name)
  rows.insert((name, number), added)

  // The earlier rows say what they did before.
  prove every other: Name, date: Date {
    last_ruling(rows, other, date, (old rows).count_in(:under(other)))
      == ruling_on(old rows, other, date)
  }
}

fn Catalog.mention(edit self, name: Name, date: Date) {
  if @name_on(:name(name), date) is none { @names.put(name, date) }
}

// ## Adding a batch

// Leaves 0 to the batches that have no number. The numbers are only compared, so 1 can be skipped.
pub fn Catalog.start_numbering_batches(edit self) { @last_batch = max(@last_batch, 1) }

// What one of a batch's records says.
pub type Record =
  | identification(SpecimenId, Name)
  | synonym(Name, Name)  // The first gives way to the second.
  | reversal(Name)
  | holotype(Name, SpecimenId)

pub fn Record.names(self) -> List<Name> {
  match self {
    :identification(_, name) | :reversal(name) | :holotype(name, _) => [name]
    :synonym(junior, senior) => [junior, senior]
  }
}

pub data BatchEntry { record: Record, date: Date?, note: Note }
pub data RefusedEntry { position: Int, refusal: Refusal }

fn BatchEntry.mentions_by(self, name: Name, date: Date) -> Bool {
  @date is some(own) and own <= date and @record.names().has(name)
}

// Adds the history of specimens and names that weren't on record. Nothing that was on record leads
// to those, and an old name's holotype is marked as late, so no citation's `then` changes, even for
// a closed day. After a failure, the earlier entries are still in the catalog, so the caller has to
// let its whole change fail.
pub fn Catalog.add_batch(edit self, entries: [BatchEntry], recorded_by: Str, today: Date) {
  claim if succeeds {
    old @is_live and @adds_batch_to(old self, today) and @keeps_answers_of(old self)
  }

  claim if succeeds and (old self).knows_its_names() { @knows_its_names() }
  claim if succeeds and (old self).knows_its_names() and (old self).is_sound() { @is_sound() }
  claim if succeeds and (old self).knows_its_batches() { @knows_its_batches() }
  claim if succeeds and (old self).has_no_gaps() { @has_no_gaps() }
  claim if succeeds and (old self).has_nothing_later() { @has_nothing_later() }

  if not @is_live { fail Refusal.not_live }
  was = copy self
  @last_batch += 1
  for position, entry in entries {
    invariant @adds_batch_to(was, today), @keeps_answers_of(was)

    date = entry.date else fail RefusedEntry { position, refusal: :undated_in_batch }
    stamp = Stamp { date, recorded_by, note: entry.note, entered: today, last_batch: @last_batch }
    @add_from_batch(was, entries[..position], entry.record, stamp, today) catch refusal {
      fail RefusedEntry { position, refusal }
    }
  }
}

// `was` is the catalog before the batch, and `earlier` has the entries that were added since.
fn Catalog.add_from_batch(
  edit self,
  was: Catalog,
  earlier: [BatchEntry],
  record: Record,
  stamp: Stamp,
  today: Date,
) {
  claim if (old self).is_partway_from(was) and was.has_no_gaps() {
    succeeds
      == (stamp.date <= today and (old self).takes_from_batch(was, earlier, record, stamp.date))
  }

  claim if succeeds {
    @adds_record(old self, was, record, stamp)
  } else {
    identical(self, old self)
  }

  claim if (old self).adds_batch_to(was, today) and stamp.entered == today {
    @adds_batch_to(was, today)
  }

  claim if (old self).keeps_answers_of(was) and was.last_batch < stamp.last_batch {
    @keeps_answers_of(was)
  }

  claim if (old self).knows_its_batches() and stamp.last_batch == @last_batch {
    @knows_its_batches()
  }

  claim if (old self).is_partway_from(was) and stamp.entered == today { @knows_its_names() }
  claim if (old self).is_partway_from(was) and (old self).is_sound() { @is_sound() }
  claim if (old self).has_no_gaps() { @has_no_gaps() }
  claim if (old self).has_nothing_later() { @has_nothing_later() }

  if not was.is_new_history(record) { fail Refusal.already_on_record }
  if stamp.date > today { fail Refusal.future_date }

  // This is why no old answer changes.
  prove match record {
    :identification(specimen, _) => not was.is_on_record(:specimen(specimen), latest)
    :synonym(name, _) | :reversal(name) => not was.is_on_record(:name(name), latest)
    :holotype(_, _) => true
  }

  match record {
    :identification(specimen, name) => {
      @mention_if_new(was, name, stamp.date)
      add_identification(edit @identifications, specimen, Identification { name, stamp })
    }
    :synonym(junior, senior) => {
      @check_in_order(junior, stamp.date)
      if @senior_on(junior, stamp.date) is not none { fail Refusal.already_a_synonym }
      if @would_loop(was, junior, senior, stamp.date) { fail Refusal.synonym_loop }
      @mention(junior, stamp.date)
      @mention_if_new(was, senior, stamp.date)
      add_ruling(edit @rulings, junior, Ruling { senior, stamp })
      prove if (old self).is_partway_from(was) and (old self).is_sound() { @is_sound() } by {
        no_new_loop(old self, @rulings, junior, Ruling { senior, stamp })
      }
    }
    :reversal(name) => {
      @check_in_order(name, stamp.date)
      if not @names.has(name) { fail Refusal.unknown_name }
      if @senior_on(name, stamp.date) is none { fail Refusal.not_a_synonym }
      add_ruling(edit @rulings, name, Ruling { senior: none, stamp })
    }
    :holotype(name, specimen) => {
      // An old name keeps its `since`, so that doesn't show the batch's mentions of it.
      if @name_on(:name(name), stamp.date) is none
          and not earlier.any(entry => entry.mentions_by(name, stamp.date)) {
        fail Refusal.unknown_name
      }

      if @name_on(:specimen(specimen), stamp.date) is none { fail Refusal.unknown_specimen }
      if @holotypes.has(name) { fail Refusal.has_a_holotype }
      @holotypes.insert(name, Holotype { specimen, stamp, is_late: was.has(:name(name)) })
    }
  }

  @first_open_day = max(@first_open_day, stamp.date)
}

fn Catalog.is_new_history(self, record: Record) -> Bool {
  match record {
    :identification(specimen, _) => not @has(:specimen(specimen))
    :synonym(name, _) | :reversal(name) => not @has(:name(name))
    :holotype(_, _) => true  // One for an old name is marked as late.
  }
}

// A whole batch is one change, so this avoids following a long chain again for each record. Nothing
// leads to a name that hasn't been mentioned, and no old name leads to a new one.
fn Catalog.would_loop(self, was: Catalog, junior: Name, senior: Name, date: Date) -> Bool {
  spec applies = @is_partway_from(was) and was.names.row(junior) is none
  claim if applies { result == leads_to_from(@rulings, senior, junior, date) }

  if not @names.has(junior) {
    prove if applies {
      leads_to_from(@rulings, senior, junior, date) == (senior == junior)
    } by {
      nothing_leads_to_an_unknown_name(self, senior, junior, date)
    }

    return senior == junior
  }

  prove if applies { none_leads_to(@rulings, was.names, junior) } by {
    none_leads_outside(@rulings, was.names, junior)
  }

  @ever_leads_to(senior, junior, date, dead_ends: was.names)
}

// An earlier `since` would turn a final `then: null` into an answer.
fn Catalog.mention_if_new(edit self, was: Catalog, name: Name, date: Date) {
  if not was.has(:name(name)) { @mention(name, date) }
}

// ## Closing days

// Closes the days before today too, so that a clock that's set back can't reach them.
pub fn Catalog.go_live(edit self, today: Date) {
  claim today <= @first_open_day
  claim @first_open_day == today or @first_open_day == old @first_open_day
  claim identical(self, Catalog { ..old self, is_live: true, first_open_day: @first_open_day })

  @is_live = true
  @first_open_day = max(@first_open_day, today)
}

pub fn Catalog.is_closed(self, date: Date) -> Bool { @is_live and date < @first_open_day }

pub fn Catalog.close_through(edit self, date: Date) {
  require date < latest

  // It closes that day, and no later one.
  claim date < @first_open_day
  claim every day: Date {
    if date < day and old @first_open_day <= day { @first_open_day <= day }
  }

  claim identical(self, Catalog { ..old self, first_open_day: @first_open_day })

  if date < @first_open_day { return }
  @first_open_day = date.plus_days(1) else panic("only the latest date has no day after it")
}

fn Catalog.check_open(self, date: Date) {
  if @is_closed(date) { fail Refusal.date_closed }
}

fn Catalog.check_may_rule(self, name: Name, date: Date) {
  claim succeeds == @may_rule(name, date)

  @check_open(date)
  @check_in_order(name, date)
}

// A name's own rulings come oldest first, even in the earlier history or a batch.
fn Catalog.check_in_order(self, name: Name, date: Date) {
  count = @rulings.count_under(name)
  if count > 0 and date < @ruling(name, count - 1).stamp.date { fail Refusal.ruled_later }
}
