// Adding a batch. Its records are checked and saved like any others, except that they may be for
// closed days. So that no answer changes, a batch treats an old name or specimen, which is one that
// was on record before it, differently:
// - It can't identify an old specimen, or rule on an old name.
// - An old name keeps its `since`, so a holotype's check looks in the batch for a mention too.
// - An old name's holotype is marked as late.
// - The search for a loop can stop at an old name.
part of catalog

// Leaves 0 to the batches that have no number. The numbers are only compared, so 1 can be skipped.
pub fn Catalog.start_numbering_batches(edit self) { @last_batch = max(@last_batch, 1) }

pub data BatchEntry { record: Record, date: Date?, note: Note }
pub data RefusedEntry { position: Int, refusal: Refusal }

fn BatchEntry.mentions_by(self, name: Name, date: Date) -> Bool {
  @date is some(own) and own <= date and @record.names().has(name)
}

// Adds the history of specimens and names that weren't on record. Nothing that was on record leads
// to those, and an old name's holotype is marked as late, so no citation's `then` changes, even for
// a closed day. After a failure, the earlier entries are still in the catalog, so the caller has to
// let its whole change fail.
pub fn Catalog.add_batch(edit self, entries: [BatchEntry], recorded_by: Str, today: Date) {
  claim if succeeds {
    old @is_live and @adds_batch_to(old self, today) and @keeps_answers_of(old self)
  }

  claim if succeeds and (old self).knows_its_names() { @knows_its_names() }
  claim if succeeds and (old self).knows_its_names() and (old self).is_sound() { @is_sound() }
  claim if succeeds and (old self).knows_its_batches() { @knows_its_batches() }
  claim if succeeds and (old self).has_no_gaps() { @has_no_gaps() }
  claim if succeeds and (old self).has_nothing_later() { @has_nothing_later() }

  if not @is_live { fail Refusal.not_live }
  was = copy self
  @last_batch += 1
  for position, entry in entries {
    invariant @adds_batch_to(was, today), @keeps_answers_of(was)

    date = entry.date else fail RefusedEntry { position, refusal: :undated_in_batch }
    stamp = Stamp { date, recorded_by, note: entry.note, entered: today, last_batch: @last_batch }
    @add_from_batch(was, entries[..position], entry.record, stamp, today) catch refusal {
      fail RefusedEntry { position, refusal }
    }
  }
}

// `was` is the catalog before the batch, and `earlier` has the entries that were added since.
fn Catalog.add_from_batch(
  edit self,
  was: Catalog,
  earlier: [BatchEntry],
  record: Record,
  stamp: Stamp,
  today: Date,
) {
  claim if (old self).is_partway_from(was) and was.has_no_gaps() {
    succeeds
      == (stamp.date <= today and (old self).takes_from_batch(was, earlier, record, stamp.date))
  }

  claim if succeeds {
    @adds_record(old self, record, stamp, :in_batch(was, earlier))
  } else {
    identical(self, old self)
  }

  claim if (old self).adds_batch_to(was, today) and stamp.entered == today {
    @adds_batch_to(was, today)
  }

  claim if (old self).keeps_answers_of(was) and was.last_batch < stamp.last_batch {
    @keeps_answers_of(was)
  }

  claim if (old self).knows_its_batches() and stamp.last_batch == @last_batch {
    @knows_its_batches()
  }

  claim if (old self).is_partway_from(was) and stamp.entered == today { @knows_its_names() }
  claim if (old self).is_partway_from(was) and (old self).is_sound() { @is_sound() }
  claim if (old self).has_no_gaps() { @has_no_gaps() }
  claim if (old self).has_nothing_later() { @has_nothing_later() }

  if not was.is_new_history(record) { fail Refusal.already_on_record }
  if stamp.date > today { fail Refusal.future_date }

  // This is why no old answer changes.
  prove match record {
    :identification(specimen, _) => not was.is_on_record(:specimen(specimen), latest)
    :synonym(name, _) | :reversal(name) => not was.is_on_record(:name(name), latest)
    :holotype(_, _) => true
  }

  arrival = Arrival.in_batch(was, earlier)
  @check_record(record, stamp.date, arrival)
  @save_record(record, stamp, arrival)
}

fn Catalog.is_new_history(self, record: Record) -> Bool {
  match record {
    :identification(specimen, _) => not @has(:specimen(specimen))
    :synonym(name, _) | :reversal(name) => not @has(:name(name))
    :holotype(_, _) => true  // One for an old name is marked as late.
  }
}

// Says whether the record is in a batch, and the name was on record before that.
fn Arrival.is_old_name(self, name: Name) -> Bool {
  claim result == predates_batch(name, self)

  self is :in_batch(was, _) and was.names.has(name)
}

// Says whether an earlier record of the same batch mentions the name by `date`. An old name keeps
// its `since`, so that doesn't show it.
fn Arrival.follows_mention_of(self, name: Name, date: Date) -> Bool {
  self is :in_batch(_, earlier) and earlier.any(entry => entry.mentions_by(name, date))
}
