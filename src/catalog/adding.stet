// Checking a record, and saving it.
part of catalog

// Returns the day on which a new record takes effect, given the one that its author asked for.
pub fn Catalog.effective_date(self, asked: Date?, today: Date) -> Date {
  claim succeeds
    == if @is_live { asked is none or asked == today } else { asked is some(day) and day <= today }
  claim if succeeds {
    result <= today and if @is_live { result == today } else { asked == result }
  }

  // A forgotten date mustn't mean today while history is being entered, since the record would then
  // override every later opinion, for good.
  if asked is none and not @is_live { fail Refusal.date_needed }
  date = asked else today
  if date > today { fail Refusal.future_date }
  if date < today and @is_live { fail Refusal.date_closed }
  date
}

pub fn Catalog.identify(edit self, specimen: SpecimenId, name: Name, stamp: Stamp) {
  spec added = Identification { name, stamp }
  claim succeeds == (old self).is_open(stamp.date)

  // No record shuts out any of the earlier history's identifications.
  claim if not old @is_live { succeeds }
  claim if succeeds {
    adds_identification(old @identifications, @identifications, specimen, added)
      and adds_names(old @names, @names, [name], stamp.date)
      and identical(self, Catalog {
        ..old self,
        names: @names,
        identifications: @identifications,
        first_open_day: max(old @first_open_day, stamp.date),
      })
  } else {
    identical(self, old self)
  }

  claim if (old self).knows_its_names() { @knows_its_names() }
  claim if (old self).knows_its_batches() and stamp.last_batch == @last_batch {
    @knows_its_batches()
  }

  claim if (old self).has_no_gaps() { @has_no_gaps() }
  claim @keeps_past_of(old self)

  @check_open(stamp.date)
  @mention(name, stamp.date)
  add_identification(edit @identifications, specimen, Identification { name, stamp })
  @first_open_day = max(@first_open_day, stamp.date)
}

pub fn Catalog.declare_synonym(edit self, junior: Name, senior: Name, stamp: Stamp) {
  claim succeeds
    == ((old self).may_rule(junior, stamp.date)
      and senior_of(old @rulings, junior, stamp.date) is none
      and not leads_to_from(old @rulings, senior, junior, stamp.date))
  claim if succeeds {
    adds_ruling(old @rulings, @rulings, junior, Ruling { senior, stamp })
      and adds_names(old @names, @names, [junior, senior], stamp.date)
      and identical(self, Catalog {
        ..old self,
        names: @names,
        rulings: @rulings,
        first_open_day: max(old @first_open_day, stamp.date),
      })
  } else {
    identical(self, old self)
  }

  claim if (old self).is_sound() { @is_sound() }
  claim if (old self).knows_its_names() { @knows_its_names() }
  claim if (old self).knows_its_batches() and stamp.last_batch == @last_batch {
    @knows_its_batches()
  }

  claim if (old self).has_no_gaps() { @has_no_gaps() }
  claim @keeps_past_of(old self)

  @check_may_rule(junior, stamp.date)
  if @senior_on(junior, stamp.date) is not none { fail Refusal.already_a_synonym }

  // This will be the name's last ruling, so it stands on every later day too.
  if @ever_leads_to(senior, junior, stamp.date, dead_ends: store.Table()) {
    fail Refusal.synonym_loop
  }

  @mention(junior, stamp.date)
  @mention(senior, stamp.date)
  add_ruling(edit @rulings, junior, Ruling { senior, stamp })
  proof no_new_loop(old self, @rulings, junior, Ruling { senior, stamp })
  @first_open_day = max(@first_open_day, stamp.date)
}

pub fn Catalog.reverse_synonym(edit self, name: Name, stamp: Stamp) {
  claim succeeds
    == ((old self).may_rule(name, stamp.date)
      and (old @names).row(name) is not none
      and senior_of(old @rulings, name, stamp.date) is not none)

  // No curator is stuck with a mistaken synonym.
  claim if (old self).knows_its_names()
      and (old self).has_nothing_later()
      and old @first_open_day <= stamp.date
      and senior_of(old @rulings, name, stamp.date) is not none {
    succeeds
  }

  claim if succeeds {
    adds_ruling(old @rulings, @rulings, name, Ruling { senior: none, stamp })
      and identical(self, Catalog {
        ..old self,
        rulings: @rulings,
        first_open_day: max(old @first_open_day, stamp.date),
      })
  } else {
    identical(self, old self)
  }

  claim if (old self).is_sound() { @is_sound() }
  claim if (old self).knows_its_names() { @knows_its_names() }
  claim if (old self).knows_its_batches() and stamp.last_batch == @last_batch {
    @knows_its_batches()
  }

  claim if (old self).has_no_gaps() { @has_no_gaps() }
  claim @keeps_past_of(old self)

  @check_may_rule(name, stamp.date)
  if not @names.has(name) { fail Refusal.unknown_name }
  if @senior_on(name, stamp.date) is none { fail Refusal.not_a_synonym }
  add_ruling(edit @rulings, name, Ruling { senior: none, stamp })
  proof no_new_loop(old self, @rulings, name, Ruling { senior: none, stamp })
  @first_open_day = max(@first_open_day, stamp.date)
}

// This can't be undone, so the name and the specimen have to be on record by its date, which
// catches most typing mistakes.
pub fn Catalog.record_holotype(edit self, name: Name, specimen: SpecimenId, stamp: Stamp) {
  claim succeeds
    == ((old self).is_open(stamp.date)
      and (old self).is_on_record(:name(name), stamp.date)
      and (old self).is_on_record(:specimen(specimen), stamp.date)
      and (old @holotypes).row(name) is none)
  claim if succeeds {
    @holotypes.row(name) == Holotype { specimen, stamp }
      and @holotypes.differs_only_at(old @holotypes, name)
      and identical(self, Catalog {
        ..old self,
        holotypes: @holotypes,
        first_open_day: max(old @first_open_day, stamp.date),
      })
  } else {
    identical(self, old self)
  }

  @check_open(stamp.date)
  if @name_on(:name(name), stamp.date) is none { fail Refusal.unknown_name }
  if @name_on(:specimen(specimen), stamp.date) is none { fail Refusal.unknown_specimen }
  if @holotypes.has(name) { fail Refusal.has_a_holotype }
  @holotypes.insert(name, Holotype { specimen, stamp })
  @first_open_day = max(@first_open_day, stamp.date)
}

fn add_identification(edit rows: Identifications, specimen: SpecimenId, added: Identification) {
  claim adds_identification(old rows, rows, specimen, added)
  claim if numbers_identifications(old rows) { numbers_identifications(rows) }

  number = rows.count_under(specimen)
  rows.insert((specimen, number), added)

  // The earlier rows say what they did before.
  prove every other: SpecimenId, date: Date {
    latest_identification(rows, other, date, (old rows).count_in(:under(other)))
      == standing_on(old rows, other, date)
  }
}

fn add_ruling(edit rows: Rulings, name: Name, added: Ruling) {
  claim adds_ruling(old rows, rows, name, added)
  claim if numbers_rulings(old rows) { numbers_rulings(rows) }
  claim every other: Name {
    rows.count_in(:under(other))
      == (old rows).count_in(:under(other)) + if other == name { 1 } else { 0 }
  }

  number = rows.count_under(name)
  rows.insert((name, number), added)

  // The earlier rows say what they did before.
  prove every other: Name, date: Date {
    last_ruling(rows, other, date, (old rows).count_in(:under(other)))
      == ruling_on(old rows, other, date)
  }
}

fn Catalog.mention(edit self, name: Name, date: Date) {
  if @name_on(:name(name), date) is none { @names.put(name, date) }
}

fn Catalog.check_open(self, date: Date) {
  if @is_closed(date) { fail Refusal.date_closed }
}

fn Catalog.check_may_rule(self, name: Name, date: Date) {
  claim succeeds == @may_rule(name, date)

  @check_open(date)
  @check_in_order(name, date)
}

// A name's own rulings come oldest first, even in the earlier history or a batch.
fn Catalog.check_in_order(self, name: Name, date: Date) {
  count = @rulings.count_under(name)
  if count > 0 and date < @ruling(name, count - 1).stamp.date { fail Refusal.ruled_later }
}
