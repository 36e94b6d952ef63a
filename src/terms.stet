// The terms that claims about the catalog use. None of this is built into the program.
part of catalog

// The last of a name's first `count` rulings, leaving out those after `date`.
pub spec fn last_ruling(rows: Rulings, name: Name, date: Date, count: Int) -> Ruling? {
  if not (0 < count <= Int.max_value()) { return none }
  if rows.row((name, count - 1)) is some(ruling) and ruling.stamp.date <= date {
    ruling
  } else {
    last_ruling(rows, name, date, count - 1)
  }
}

pub spec fn ruling_on(rows: Rulings, name: Name, date: Date) -> Ruling? {
  last_ruling(rows, name, date, rows.count_in(:under(name)))
}

pub spec fn senior_of(rows: Rulings, name: Name, date: Date) -> Name? {
  ruling_on(rows, name, date)?.senior
}

// The latest of a specimen's first `count` identifications, leaving out those after `date`. Within
// a day, that's the last one entered.
pub spec fn latest_identification(
  rows: Identifications,
  id: SpecimenId,
  date: Date,
  count: Int,
) -> Identification? {
  claim if result is some(found) { found.stamp.date <= date }
  claim every number: Int {
    if 0 <= number < count <= Int.max_value()
        and rows.row((id, number)) is some(other)
        and other.stamp.date <= date {
      result is some(found) and other.stamp.date <= found.stamp.date
    }
  }

  if not (0 < count <= Int.max_value()) { return none }
  others = latest_identification(rows, id, date, count - 1)
  if rows.row((id, count - 1)) is some(last)
      and last.stamp.date <= date
      and replaces(last, others) {
    last
  } else {
    others
  }
}

pub spec fn replaces(added: Identification, standing: Identification?) -> Bool {
  if standing is some(other) { other.stamp.date <= added.stamp.date } else { true }
}

pub spec fn standing_on(rows: Identifications, id: SpecimenId, date: Date) -> Identification? {
  latest_identification(rows, id, date, rows.count_in(:under(id)))
}

pub spec fn identified_as(rows: Identifications, id: SpecimenId, date: Date) -> Name? {
  standing_on(rows, id, date)?.name
}

// The name that a citation starts from.
pub spec fn Catalog.named(self, subject: Subject, date: Date) -> Name? {
  match subject {
    :name(name) => if @names.row(name) is some(since) and since <= date { name } else { none }
    :specimen(id) => identified_as(@identifications, id, date)
  }
}

pub spec fn Catalog.is_on_record(self, subject: Subject, date: Date) -> Bool {
  @named(subject, date) is not none
}

// A record that makes `chain` the subject's came in this batch or after it.
pub spec fn Catalog.follows_since(
  self,
  subject: Subject,
  chain: [Name],
  date: Date,
  batch: Int,
) -> Bool {
  batch <= 0
    or (subject is :specimen(id)
      and standing_on(@identifications, id, date) is some(found)
      and batch <= found.stamp.last_batch)
    or any name in chain {
      ruling_on(@rulings, name, date) is some(ruling) and batch <= ruling.stamp.last_batch
    }
}

// The holotype that a citation's `then` shows for one of its chain's names.
pub spec fn Catalog.shown_for(
  self,
  name: Name,
  subject: Subject,
  chain: [Name],
  date: Date,
) -> SpecimenId? {
  holotype = @holotypes.row(name) else return none
  if holotype.stamp.date <= date
      and (not holotype.is_late
        or @follows_since(subject, chain, date, holotype.stamp.last_batch)) {
    some(holotype.specimen)
  } else {
    none
  }
}

pub spec fn Catalog.is_open(self, date: Date) -> Bool { not @is_live or @first_open_day <= date }

pub spec fn Catalog.may_rule(self, name: Name, date: Date) -> Bool {
  @is_open(date) and is_in_order(@rulings, name, date)
}

// The day isn't before the name's last ruling.
pub spec fn is_in_order(rows: Rulings, name: Name, date: Date) -> Bool {
  count = rows.count_in(:under(name))
  if 0 < count <= Int.max_value() and rows.row((name, count - 1)) is some(last) {
    last.stamp.date <= date
  }
}

// Each name in `chain` gives way to the next, from `name` to one that's accepted.
pub spec fn is_chain(rows: Rulings, name: Name, date: Date, chain: [Name]) -> Bool {
  chain.size > 0
    and chain[0] == name
    and (every i in 1..chain.size { senior_of(rows, chain[i - 1], date) == chain[i] })
    and senior_of(rows, chain[chain.size - 1], date) is none
}

// `added` is saved as the specimen's last identification, and stands from its own date until that
// of a later one. Its other days and all other specimens are left as they were.
pub spec fn adds_identification(
  was: Identifications,
  now: Identifications,
  id: SpecimenId,
  added: Identification,
) -> Bool {
  number = was.count_in(:under(id))
  0 <= number <= Int.max_value()
    and was.row((id, number)) is none
    and now.row((id, number)) == added
    and now.differs_only_at(was, (id, number))
    and every other: SpecimenId, date: Date {
      standing = standing_on(was, other, date)
      standing_on(now, other, date)
        == if other == id and added.stamp.date <= date and replaces(added, standing) {
          some(added)
        } else {
          standing
        }
    }
}

// The same for a name's ruling, which stands from its own date on.
pub spec fn adds_ruling(was: Rulings, now: Rulings, name: Name, added: Ruling) -> Bool {
  number = was.count_in(:under(name))
  0 <= number <= Int.max_value()
    and was.row((name, number)) is none
    and now.row((name, number)) == added
    and now.differs_only_at(was, (name, number))
    and every other: Name, date: Date {
      ruling_on(now, other, date)
        == if other == name and added.stamp.date <= date {
          some(added)
        } else {
          ruling_on(was, other, date)
        }
    }
}

// The days that were closed still are. Whatever could be cited still can, and has the same records
// in force on those days.
pub spec fn Catalog.keeps_past_of(self, was: Catalog) -> Bool {
  was.first_open_day <= @first_open_day
    and was.last_batch <= @last_batch
    and (@is_live or not was.is_live)
    and (every subject: Subject {
      if was.is_on_record(subject, latest) { @is_on_record(subject, latest) }
    })
    and (every subject: Subject, date: Date {
      if not was.is_open(date) and was.is_on_record(subject, latest) {
        @named(subject, date) == was.named(subject, date)
      }
    })
    and (every name: Name, date: Date {
      if not was.is_open(date) and was.is_on_record(:name(name), latest) {
        ruling_on(@rulings, name, date) == ruling_on(was.rulings, name, date)
      }
    })
    and (every id: SpecimenId, date: Date {
      if not was.is_open(date) and was.is_on_record(:specimen(id), latest) {
        standing_on(@identifications, id, date) == standing_on(was.identifications, id, date)
      }
    })
    and (every name: Name {
      if was.is_on_record(:name(name), latest) {
        @holotypes.row(name) == was.holotypes.row(name)
          or (was.holotypes.row(name) is none
            and @holotypes.row(name) is some(added)
            and (was.is_open(added.stamp.date) or added.is_late_for(was)))
      }
    })
}

// Whatever could be cited has the same records in force on every day, even an open one.
pub spec fn Catalog.keeps_answers_of(self, was: Catalog) -> Bool {
  (every subject: Subject, date: Date {
    if was.is_on_record(subject, latest) { @named(subject, date) == was.named(subject, date) }
  })
    and (every name: Name, date: Date {
      if was.is_on_record(:name(name), latest) {
        ruling_on(@rulings, name, date) == ruling_on(was.rulings, name, date)
      }
    })
    and (every id: SpecimenId, date: Date {
      if was.is_on_record(:specimen(id), latest) {
        standing_on(@identifications, id, date) == standing_on(was.identifications, id, date)
      }
    })
    and (every name: Name {
      if was.is_on_record(:name(name), latest) {
        @holotypes.row(name) == was.holotypes.row(name)
          or (was.holotypes.row(name) is none
            and @holotypes.row(name) is some(added)
            and added.is_late_for(was))
      }
    })
}

// It's marked as late, by a batch that came after all of `was`.
pub spec fn Holotype.is_late_for(self, was: Catalog) -> Bool {
  @is_late and was.last_batch < @stamp.last_batch
}

// What any record needs. `earlier` has those before it in its batch, if it's in one.
pub spec fn Catalog.takes(self, earlier: [BatchEntry], record: Record, date: Date) -> Bool {
  match record {
    :identification(_, _) => true
    :synonym(junior, senior) => is_in_order(@rulings, junior, date)
      and senior_of(@rulings, junior, date) is none
      and not leads_to_from(@rulings, senior, junior, date)
    :reversal(name) => is_in_order(@rulings, name, date)
      and @names.row(name) is not none
      and senior_of(@rulings, name, date) is not none
    :holotype(name, id) => @holotypes.row(name) is none
      and @is_on_record(:specimen(id), date)
      and (@is_on_record(:name(name), date) or any entry in earlier {
        entry.date is some(day) and day <= date and mentions(entry.record, name)
      })
  }
}

// What a batch may hold next, where `was` is the catalog before the batch.
pub spec fn Catalog.takes_from_batch(
  self,
  was: Catalog,
  earlier: [BatchEntry],
  record: Record,
  date: Date,
) -> Bool {
  @takes(earlier, record, date) and match record {
    :identification(id, _) => not was.is_on_record(:specimen(id), latest)
    :synonym(name, _) | :reversal(name) => not was.is_on_record(:name(name), latest)
    :holotype(_, _) => true
  }
}

spec fn makes_a_loop(rows: Rulings, record: Record, date: Date) -> Bool {
  record is :synonym(junior, senior) and leads_to_from(rows, senior, junior, date)
}

spec fn predates_batch(name: Name, arrival: Arrival) -> Bool {
  arrival is :in_batch(was, _) and was.names.row(name) is not none
}

spec fn mentions(record: Record, name: Name) -> Bool {
  match record {
    :identification(_, own) | :reversal(own) | :holotype(own, _) => own == name
    :synonym(junior, senior) => junior == name or senior == name
  }
}

// A record is saved as it was given, and all other records stay as they were `before` it.
// Its names are on record from its date, unless they were earlier, or before its batch.
spec fn Catalog.adds_record(
  self,
  before: Catalog,
  record: Record,
  stamp: Stamp,
  arrival: Arrival,
) -> Bool {
  @first_open_day == max(before.first_open_day, stamp.date)
    and @is_live == before.is_live
    and @last_batch == before.last_batch
    and (every name: Name {
      @names.row(name)
        == if record is :identification(_, _) | :synonym(_, _)
            and mentions(record, name)
            and not predates_batch(name, arrival) {
              some(min(stamp.date, before.names.row(name) else stamp.date))
            } else {
              before.names.row(name)
            }
    })
    and (record is :identification(_, _) | :synonym(_, _) or identical(@names, before.names))
    and (record is :identification(_, _) or identical(@identifications, before.identifications))
    and (record is :synonym(_, _) | :reversal(_) or identical(@rulings, before.rulings))
    and (record is :holotype(_, _) or identical(@holotypes, before.holotypes))
    and match record {
      :identification(id, name) => adds_identification(
        before.identifications,
        @identifications,
        id,
        Identification { name, stamp },
      )
      :synonym(junior, senior) =>
        adds_ruling(before.rulings, @rulings, junior, Ruling { senior, stamp })
      :reversal(name) => adds_ruling(before.rulings, @rulings, name, Ruling { senior: none, stamp })
      :holotype(name, specimen) => @holotypes.row(name)
          == Holotype { specimen, stamp, is_late: predates_batch(name, arrival) }
        and @holotypes.differs_only_at(before.holotypes, name)
    }
}

// The only changes are those that a batch may make on `today`.
pub spec fn Catalog.adds_batch_to(self, was: Catalog, today: Date) -> Bool {
  @is_live == was.is_live
    and @last_batch == was.last_batch + 1
    and was.first_open_day <= @first_open_day <= max(was.first_open_day, today)
    and keeps_each_since(was.names, @names)
    and identifies_only_new(was.identifications, @identifications, today)
    and rules_only_on_new(was, @rulings, today)
    and every name: Name {
      @holotypes.row(name) == was.holotypes.row(name)
        or (was.holotypes.row(name) is none
          and @holotypes.row(name) is some(added)
          and added.stamp.is_entered_on(today))
    }
}

pub spec fn Stamp.is_entered_on(self, today: Date) -> Bool { @entered == today and @date <= today }

pub spec fn keeps_each_since(was: store.Table<Name, Date>, now: store.Table<Name, Date>) -> Bool {
  every name: Name {
    if was.row(name) is some(since) { now.row(name) == since }
  }
}

pub spec fn identifies_only_new(was: Identifications, now: Identifications, today: Date) -> Bool {
  every id: SpecimenId, number: Int {
    now.row((id, number)) == was.row((id, number))
      or (was.row((id, number)) is none
        and was.count_in(:under(id)) == 0
        and now.row((id, number)) is some(added)
        and added.stamp.is_entered_on(today))
  }
}

pub spec fn rules_only_on_new(was: Catalog, now: Rulings, today: Date) -> Bool {
  every name: Name, number: Int {
    now.row((name, number)) == was.rulings.row((name, number))
      or (was.rulings.row((name, number)) is none
        and was.names.row(name) is none
        and now.row((name, number)) is some(added)
        and added.stamp.is_entered_on(today)
        and number < now.count_in(:under(name))
        and if number > 0 and now.row((name, number - 1)) is some(previous) {
          previous.stamp.date <= added.stamp.date
        })
  }
}

// Following synonyms from `name` reaches an accepted name within this many links.
pub spec fn ends_within(rows: Rulings, name: Name, date: Date, links: Int) -> Bool {
  senior = senior_of(rows, name, date) else return true
  links > 0 and ends_within(rows, senior, date, links - 1)
}

// A number of links, with no upper limit.
pub spec data Links { count: Int }

pub spec fn ends(rows: Rulings, name: Name, date: Date) -> Bool {
  any links: Links { ends_within(rows, name, date, links.count) }
}

// Following synonyms from `name` meets `target` within this many links.
pub spec fn leads_within(rows: Rulings, name: Name, target: Name, date: Date, links: Int) -> Bool {
  if name == target { return true }
  senior = senior_of(rows, name, date) else return false
  links > 0 and leads_within(rows, senior, target, date, links - 1)
}

pub spec fn leads_to(rows: Rulings, name: Name, target: Name, date: Date) -> Bool {
  any links: Links { leads_within(rows, name, target, date, links.count) }
}

// It does so on `from`, or on some later day.
pub spec fn leads_to_from(rows: Rulings, name: Name, target: Name, from: Date) -> Bool {
  any date: Date { from <= date and leads_to(rows, name, target, date) }
}

spec fn none_leads_to(rows: Rulings, names: store.Table<Name, Date>, target: Name) -> Bool {
  every name: Name, date: Date {
    if names.row(name) is not none { not leads_to(rows, name, target, date) }
  }
}

spec fn is_before(date: Date, until: Date?) -> Bool {
  if until is some(end) { date < end } else { true }
}

spec fn Span.covers(self, date: Date) -> Bool { @from <= date and is_before(date, @until) }

spec fn holds(spans: [Span], name: Name, date: Date) -> Bool {
  any span in spans { span.name == name and span.covers(date) }
}

spec fn any_leads_to(rows: Rulings, spans: [Span], target: Name, date: Date) -> Bool {
  any span in spans {
    span.covers(date) and leads_to(rows, span.name, target, date)
  }
}

spec fn leads_by_its_senior(rows: Rulings, name: Name, target: Name, date: Date) -> Bool {
  leads_to(rows, name, target, date)
    == (name == target
      or (senior_of(rows, name, date) is some(senior) and leads_to(rows, senior, target, date)))
}

// Following synonyms always ends, from any name and on any date.
pub spec fn Catalog.is_sound(self) -> Bool {
  every name: Name, date: Date { ends(@rulings, name, date) }
}

// No record is dated after the first open day. So nothing later stands in the way of a live
// catalog's next record.
pub spec fn Catalog.has_nothing_later(self) -> Bool {
  (every name: Name {
    if @names.row(name) is some(since) { since <= @first_open_day }
  })
    and (every id: SpecimenId, number: Int {
      if @identifications.row((id, number)) is some(row) { row.stamp.date <= @first_open_day }
    })
    and (every name: Name, number: Int {
      if @rulings.row((name, number)) is some(row) { row.stamp.date <= @first_open_day }
    })
}

// No record claims to have come in or after a batch that's still to come.
pub spec fn Catalog.knows_its_batches(self) -> Bool {
  0 <= @last_batch
    and (every id: SpecimenId, date: Date {
      if standing_on(@identifications, id, date) is some(found) {
        found.stamp.last_batch <= @last_batch
      }
    })
    and (every name: Name, date: Date {
      if ruling_on(@rulings, name, date) is some(ruling) { ruling.stamp.last_batch <= @last_batch }
    })
}

// A name is on record on every date on which a specimen or a synonym leads to it or from it. But a
// batch's record may lead to one that's only on record from a later date.
pub spec fn Catalog.knows_its_names(self) -> Bool {
  (every id: SpecimenId, date: Date {
    if standing_on(@identifications, id, date) is some(found) {
      @knows(found.name, found.stamp, date)
    }
  })
    and (every junior: Name, date: Date {
      if ruling_on(@rulings, junior, date) is some(ruling) and ruling.senior is some(senior) {
        @is_on_record(:name(junior), date) and @knows(senior, ruling.stamp, date)
      }
    })
}

pub spec fn Catalog.knows(self, name: Name, stamp: Stamp, date: Date) -> Bool {
  @names.row(name) is some(since) and (since <= date or stamp.entered is not none)
}

// What a batch's search for a loop relies on, where `was` is the catalog before the batch.
pub spec fn Catalog.is_partway_from(self, was: Catalog) -> Bool {
  was.knows_its_names()
    and @knows_its_names()
    and keeps_each_since(was.names, @names)
    and @keeps_answers_of(was)
}

// Each history's rows are numbered 0, 1, 2 and so on. A gap would make a citation panic, and a
// stray number would hide a record from it.
pub spec fn Catalog.has_no_gaps(self) -> Bool {
  numbers_identifications(@identifications) and numbers_rulings(@rulings)
}

pub spec fn numbers_identifications(rows: Identifications) -> Bool {
  every id: SpecimenId, number: Int {
    (rows.row((id, number)) is not none) == (0 <= number < rows.count_in(:under(id)))
  }
}

pub spec fn numbers_rulings(rows: Rulings) -> Bool {
  every name: Name, number: Int {
    (rows.row((name, number)) is not none) == (0 <= number < rows.count_in(:under(name)))
  }
}
