// Lemmas for the proof that a later record doesn't change the past.
part of catalog

// What each change keeps, any number of them keep.
pub proof fn past_is_kept_for_good(first: Catalog, second: Catalog, third: Catalog) {
  require second.keeps_past_of(first), third.keeps_past_of(second)

  claim third.keeps_past_of(first)
}

// A chain stays the same if its own links do.
pub proof fn one_chain(
  a: Rulings,
  b: Rulings,
  name: Name,
  date: Date,
  first: [Name],
  second: [Name],
) {
  require every other in first { senior_of(a, other, date) == senior_of(b, other, date) }
  require is_chain(a, name, date, first), is_chain(b, name, date, second)

  claim first == second

  if senior_of(a, name, date) is some(senior) {
    one_chain(a, b, senior, date, first[1..], second[1..])
  }
}

// A chain shows the same holotypes if its own records stay the same, and any holotype that its
// names have gained is late or is for a later day.
pub proof fn same_holotypes(
  earlier: Catalog,
  later: Catalog,
  subject: Subject,
  chain: [Name],
  date: Date,
) {
  require earlier.knows_its_batches()
  require if subject is :specimen(id) {
    standing_on(later.identifications, id, date) == standing_on(earlier.identifications, id, date)
  }

  require every name in chain {
    ruling_on(later.rulings, name, date) == ruling_on(earlier.rulings, name, date)
  }

  require every name in chain {
    later.holotypes.row(name) == earlier.holotypes.row(name)
      or (earlier.holotypes.row(name) is none
        and later.holotypes.row(name) is some(added)
        and (date < added.stamp.date or added.is_late_for(earlier)))
  }

  claim every name in chain {
    later.shown_for(name, subject, chain, date) == earlier.shown_for(name, subject, chain, date)
  }
}

// The earlier history's checks on dates never refuse a record for a live catalog's open day.
pub proof fn nothing_is_after_an_open_day(catalog: Catalog, date: Date) {
  require catalog.has_nothing_later(), catalog.first_open_day <= date

  claim every name: Name { catalog.may_rule(name, date) }
  claim every subject: Subject {
    catalog.named(subject, date) == catalog.named(subject, latest)
  }
}
