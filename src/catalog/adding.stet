// Checking a record and saving it. Every record goes through `check_record` and `save_record`,
// whether it comes alone or in a batch.
part of catalog

// What a record says.
pub type Record =
  | identification(SpecimenId, Name)
  | synonym(Name, Name)  // The first gives way to the second.
  | reversal(Name)
  | holotype(Name, SpecimenId)

pub fn Record.names(self) -> List<Name> {
  match self {
    :identification(_, name) | :reversal(name) | :holotype(name, _) => [name]
    :synonym(junior, senior) => [junior, senior]
  }
}

// `was` is the catalog before the batch, and `earlier` has the entries that were added since.
type Arrival = alone | in_batch(was: read Catalog, earlier: [BatchEntry])

// Returns the day on which a new record takes effect, given the one that its author asked for.
pub fn Catalog.effective_date(self, asked: Date?, today: Date) -> Date {
  claim succeeds
    == if @is_live { asked is none or asked == today } else { asked is some(day) and day <= today }
  claim if succeeds {
    result <= today and if @is_live { result == today } else { asked == result }
  }

  // A forgotten date mustn't mean today while history is being entered, since the record would then
  // override every later opinion, for good.
  if asked is none and not @is_live { fail Refusal.date_needed }
  date = asked else today
  if date > today { fail Refusal.future_date }
  if date < today and @is_live { fail Refusal.date_closed }
  date
}

// Adds a record that isn't in a batch.
pub fn Catalog.add(edit self, record: Record, stamp: Stamp) {
  claim succeeds == ((old self).is_open(stamp.date) and (old self).takes([], record, stamp.date))

  // No record shuts out any of the earlier history's identifications.
  claim if record is :identification(_, _) and not old @is_live { succeeds }

  // No curator is stuck with a mistaken synonym.
  claim if record is :reversal(name)
      and (old self).knows_its_names()
      and (old self).has_nothing_later()
      and old @first_open_day <= stamp.date
      and senior_of(old @rulings, name, stamp.date) is not none {
    succeeds
  }

  claim if succeeds {
    @adds_record(old self, record, stamp, :alone)
  } else {
    identical(self, old self)
  }

  claim if (old self).is_sound() { @is_sound() }
  claim if (old self).knows_its_names() { @knows_its_names() }
  claim if (old self).knows_its_batches() and stamp.last_batch == @last_batch {
    @knows_its_batches()
  }

  claim if (old self).has_no_gaps() { @has_no_gaps() }
  claim @keeps_past_of(old self)

  if @is_closed(stamp.date) { fail Refusal.date_closed }
  @check_record(record, stamp.date, :alone)
  @save_record(record, stamp, :alone)
}

fn Catalog.check_record(self, record: Record, date: Date, arrival: Arrival) {
  match record {
    :identification(_, _) => {}
    :synonym(junior, senior) => {
      @check_in_order(junior, date)
      if @senior_on(junior, date) is not none { fail Refusal.already_a_synonym }
      if @would_loop(junior, senior, date, arrival) { fail Refusal.synonym_loop }
    }
    :reversal(name) => {
      @check_in_order(name, date)
      if not @names.has(name) { fail Refusal.unknown_name }
      if @senior_on(name, date) is none { fail Refusal.not_a_synonym }
    }
    :holotype(name, specimen) => {
      // This can't be undone, so the name and the specimen have to be on record by its date, which
      // catches most typing mistakes.
      if @name_on(:name(name), date) is none and not arrival.follows_mention_of(name, date) {
        fail Refusal.unknown_name
      }

      if @name_on(:specimen(specimen), date) is none { fail Refusal.unknown_specimen }
      if @holotypes.has(name) { fail Refusal.has_a_holotype }
    }
  }
}

// A name's own rulings come oldest first, even in the earlier history or a batch.
fn Catalog.check_in_order(self, name: Name, date: Date) {
  count = @rulings.count_under(name)
  if count > 0 and date < @ruling(name, count - 1).stamp.date { fail Refusal.ruled_later }
}

fn Catalog.save_record(edit self, record: Record, stamp: Stamp, arrival: Arrival) {
  claim @adds_record(old self, record, stamp, arrival)
  claim if (old self).has_no_gaps() { @has_no_gaps() }
  claim if (old self).is_sound() and not makes_a_loop(old @rulings, record, stamp.date) {
    @is_sound()
  }

  match record {
    :identification(specimen, name) => {
      @mention(name, stamp.date, arrival)
      add_identification(edit @identifications, specimen, Identification { name, stamp })
    }
    :synonym(junior, senior) => {
      @mention(junior, stamp.date, arrival)
      @mention(senior, stamp.date, arrival)
      add_ruling(edit @rulings, junior, Ruling { senior, stamp })
      prove if (old self).is_sound() and not makes_a_loop(old @rulings, record, stamp.date) {
        @is_sound()
      } by {
        no_new_loop(old self, @rulings, junior, Ruling { senior, stamp })
      }
    }
    :reversal(name) => {
      add_ruling(edit @rulings, name, Ruling { senior: none, stamp })

      // A reversal only takes a link away, so every chain still ends.
      proof no_new_loop(old self, @rulings, name, Ruling { senior: none, stamp })
    }
    :holotype(name, specimen) =>
      @holotypes.insert(name, Holotype { specimen, stamp, is_late: arrival.is_old_name(name) })
  }

  @first_open_day = max(@first_open_day, stamp.date)
}

// Puts a name on record from `date`, unless it was earlier.
fn Catalog.mention(edit self, name: Name, date: Date, arrival: Arrival) {
  // An earlier `since` would turn a final `then: null` into an answer.
  if arrival.is_old_name(name) { return }
  if @name_on(:name(name), date) is none { @names.put(name, date) }
}

fn add_identification(edit rows: Identifications, specimen: SpecimenId, added: Identification) {
  claim adds_identification(old rows, rows, specimen, added)
  claim if numbers_identifications(old rows) { numbers_identifications(rows) }

  number = rows.count_under(specimen)
  rows.insert((specimen, number), added)

  // The earlier rows say what they did before.
  prove every other: SpecimenId, date: Date {
    latest_identification(rows, other, date, (old rows).count_in(:under(other)))
      == standing_on(old rows, other, date)
  }
}

fn add_ruling(edit rows: Rulings, name: Name, added: Ruling) {
  claim adds_ruling(old rows, rows, name, added)
  claim if numbers_rulings(old rows) { numbers_rulings(rows) }
  claim every other: Name {
    rows.count_in(:under(other))
      == (old rows).count_in(:under(other)) + if other == name { 1 } else { 0 }
  }

  number = rows.count_under(name)
  rows.insert((name, number), added)

  // The earlier rows say what they did before.
  prove every other: Name, date: Date {
    last_ruling(rows, other, date, (old rows).count_in(:under(other)))
      == ruling_on(old rows, other, date)
  }
}
