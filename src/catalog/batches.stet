// Adding a batch.
part of catalog

// Leaves 0 to the batches that have no number. The numbers are only compared, so 1 can be skipped.
pub fn Catalog.start_numbering_batches(edit self) { @last_batch = max(@last_batch, 1) }

// What one of a batch's records says.
pub type Record =
  | identification(SpecimenId, Name)
  | synonym(Name, Name)  // The first gives way to the second.
  | reversal(Name)
  | holotype(Name, SpecimenId)

pub fn Record.names(self) -> List<Name> {
  match self {
    :identification(_, name) | :reversal(name) | :holotype(name, _) => [name]
    :synonym(junior, senior) => [junior, senior]
  }
}

pub data BatchEntry { record: Record, date: Date?, note: Note }
pub data RefusedEntry { position: Int, refusal: Refusal }

fn BatchEntry.mentions_by(self, name: Name, date: Date) -> Bool {
  @date is some(own) and own <= date and @record.names().has(name)
}

// Adds the history of specimens and names that weren't on record. Nothing that was on record leads
// to those, and an old name's holotype is marked as late, so no citation's `then` changes, even for
// a closed day. After a failure, the earlier entries are still in the catalog, so the caller has to
// let its whole change fail.
pub fn Catalog.add_batch(edit self, entries: [BatchEntry], recorded_by: Str, today: Date) {
  claim if succeeds {
    old @is_live and @adds_batch_to(old self, today) and @keeps_answers_of(old self)
  }

  claim if succeeds and (old self).knows_its_names() { @knows_its_names() }
  claim if succeeds and (old self).knows_its_names() and (old self).is_sound() { @is_sound() }
  claim if succeeds and (old self).knows_its_batches() { @knows_its_batches() }
  claim if succeeds and (old self).has_no_gaps() { @has_no_gaps() }
  claim if succeeds and (old self).has_nothing_later() { @has_nothing_later() }

  if not @is_live { fail Refusal.not_live }
  was = copy self
  @last_batch += 1
  for position, entry in entries {
    invariant @adds_batch_to(was, today), @keeps_answers_of(was)

    date = entry.date else fail RefusedEntry { position, refusal: :undated_in_batch }
    stamp = Stamp { date, recorded_by, note: entry.note, entered: today, last_batch: @last_batch }
    @add_from_batch(was, entries[..position], entry.record, stamp, today) catch refusal {
      fail RefusedEntry { position, refusal }
    }
  }
}

// `was` is the catalog before the batch, and `earlier` has the entries that were added since.
fn Catalog.add_from_batch(
  edit self,
  was: Catalog,
  earlier: [BatchEntry],
  record: Record,
  stamp: Stamp,
  today: Date,
) {
  claim if (old self).is_partway_from(was) and was.has_no_gaps() {
    succeeds
      == (stamp.date <= today and (old self).takes_from_batch(was, earlier, record, stamp.date))
  }

  claim if succeeds {
    @adds_record(old self, was, record, stamp)
  } else {
    identical(self, old self)
  }

  claim if (old self).adds_batch_to(was, today) and stamp.entered == today {
    @adds_batch_to(was, today)
  }

  claim if (old self).keeps_answers_of(was) and was.last_batch < stamp.last_batch {
    @keeps_answers_of(was)
  }

  claim if (old self).knows_its_batches() and stamp.last_batch == @last_batch {
    @knows_its_batches()
  }

  claim if (old self).is_partway_from(was) and stamp.entered == today { @knows_its_names() }
  claim if (old self).is_partway_from(was) and (old self).is_sound() { @is_sound() }
  claim if (old self).has_no_gaps() { @has_no_gaps() }
  claim if (old self).has_nothing_later() { @has_nothing_later() }

  if not was.is_new_history(record) { fail Refusal.already_on_record }
  if stamp.date > today { fail Refusal.future_date }

  // This is why no old answer changes.
  prove match record {
    :identification(specimen, _) => not was.is_on_record(:specimen(specimen), latest)
    :synonym(name, _) | :reversal(name) => not was.is_on_record(:name(name), latest)
    :holotype(_, _) => true
  }

  match record {
    :identification(specimen, name) => {
      @mention_if_new(was, name, stamp.date)
      add_identification(edit @identifications, specimen, Identification { name, stamp })
    }
    :synonym(junior, senior) => {
      @check_in_order(junior, stamp.date)
      if @senior_on(junior, stamp.date) is not none { fail Refusal.already_a_synonym }
      if @would_loop(was, junior, senior, stamp.date) { fail Refusal.synonym_loop }
      @mention(junior, stamp.date)
      @mention_if_new(was, senior, stamp.date)
      add_ruling(edit @rulings, junior, Ruling { senior, stamp })
      prove if (old self).is_partway_from(was) and (old self).is_sound() { @is_sound() } by {
        no_new_loop(old self, @rulings, junior, Ruling { senior, stamp })
      }
    }
    :reversal(name) => {
      @check_in_order(name, stamp.date)
      if not @names.has(name) { fail Refusal.unknown_name }
      if @senior_on(name, stamp.date) is none { fail Refusal.not_a_synonym }
      add_ruling(edit @rulings, name, Ruling { senior: none, stamp })
    }
    :holotype(name, specimen) => {
      // An old name keeps its `since`, so that doesn't show the batch's mentions of it.
      if @name_on(:name(name), stamp.date) is none
          and not earlier.any(entry => entry.mentions_by(name, stamp.date)) {
        fail Refusal.unknown_name
      }

      if @name_on(:specimen(specimen), stamp.date) is none { fail Refusal.unknown_specimen }
      if @holotypes.has(name) { fail Refusal.has_a_holotype }
      @holotypes.insert(name, Holotype { specimen, stamp, is_late: was.has(:name(name)) })
    }
  }

  @first_open_day = max(@first_open_day, stamp.date)
}

fn Catalog.is_new_history(self, record: Record) -> Bool {
  match record {
    :identification(specimen, _) => not @has(:specimen(specimen))
    :synonym(name, _) | :reversal(name) => not @has(:name(name))
    :holotype(_, _) => true  // One for an old name is marked as late.
  }
}

// A whole batch is one change, so this avoids following a long chain again for each record. Nothing
// leads to a name that hasn't been mentioned, and no old name leads to a new one.
fn Catalog.would_loop(self, was: Catalog, junior: Name, senior: Name, date: Date) -> Bool {
  spec applies = @is_partway_from(was) and was.names.row(junior) is none
  claim if applies { result == leads_to_from(@rulings, senior, junior, date) }

  if not @names.has(junior) {
    prove if applies {
      leads_to_from(@rulings, senior, junior, date) == (senior == junior)
    } by {
      nothing_leads_to_an_unknown_name(self, senior, junior, date)
    }

    return senior == junior
  }

  prove if applies { none_leads_to(@rulings, was.names, junior) } by {
    none_leads_outside(@rulings, was.names, junior)
  }

  @ever_leads_to(senior, junior, date, dead_ends: was.names)
}

// An earlier `since` would turn a final `then: null` into an answer.
fn Catalog.mention_if_new(edit self, was: Catalog, name: Name, date: Date) {
  if not was.has(:name(name)) { @mention(name, date) }
}
