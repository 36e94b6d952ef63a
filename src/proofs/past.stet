// Lemmas for the proof that a later record doesn't change the past.
part of catalog

proof fn same_rulings(a: Rulings, b: Rulings, name: Name, date: Date, count: Int) {
  require every number in 0..count { a.row((name, number)) == b.row((name, number)) }

  claim last_ruled(a, name, date, count) == last_ruled(b, name, date, count)

  if count > 0 { same_rulings(a, b, name, date, count - 1) }
}

proof fn same_identifications(
  a: Identifications,
  b: Identifications,
  id: SpecimenId,
  date: Date,
  count: Int,
) {
  require every number in 0..count { a.row((id, number)) == b.row((id, number)) }

  claim last_identified(a, id, date, count) == last_identified(b, id, date, count)

  if count > 0 { same_identifications(a, b, id, date, count - 1) }
}

// The same links make the same chain.
pub proof fn one_chain(
  a: Rulings,
  b: Rulings,
  name: Name,
  date: Date,
  first: [Name],
  second: [Name],
) {
  require every other: Name { senior_of(a, other, date) == senior_of(b, other, date) }
  require is_chain(a, name, date, first), is_chain(b, name, date, second)

  claim first == second

  if senior_of(a, name, date) is some(senior) {
    one_chain(a, b, senior, date, first[1..], second[1..])
  }
}
