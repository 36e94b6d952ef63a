// Lemmas for the proof that a batch's shorter search for a loop misses none.
part of catalog

// Following synonyms from one of `names` never leaves them.
spec fn stays_among(rows: Rulings, names: store.Table<Name, Date>) -> Bool {
  every name: Name, date: Date {
    if names.row(name) is not none and senior_of(rows, name, date) is some(senior) {
      names.row(senior) is not none
    }
  }
}

proof fn never_leaves(
  rows: Rulings,
  names: store.Table<Name, Date>,
  name: Name,
  target: Name,
  date: Date,
  count: Int,
) {
  require stays_among(rows, names), names.row(name) is not none, names.row(target) is none

  claim not leads_within(rows, name, target, date, count)

  if count > 0 and senior_of(rows, name, date) is some(senior) {
    never_leaves(rows, names, senior, target, date, count - 1)
  }
}

proof fn none_leads_outside(rows: Rulings, names: store.Table<Name, Date>, target: Name) {
  require stays_among(rows, names), names.row(target) is none

  claim none_leads_to(rows, names, target)

  prove every name: Name, date: Date, links: Links {
    if names.row(name) is not none { not leads_within(rows, name, target, date, links.count) }
  } by {
    never_leaves(rows, names, name, target, date, links.count)
  }
}

proof fn nothing_leads_to_an_unknown_name(catalog: Catalog, name: Name, target: Name, from: Date) {
  require catalog.knows_its_names(), catalog.names.row(target) is none

  claim leads_to_from(catalog.rulings, name, target, from) == (name == target)

  none_leads_outside(catalog.rulings, catalog.names, target)
  prove every date: Date { leads_by_its_senior(catalog.rulings, name, target, date) } by {
    one_link_on(catalog.rulings, name, target, date)
  }
}
