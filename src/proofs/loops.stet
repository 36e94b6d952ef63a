// Lemmas for the proof that following synonyms always ends.
part of catalog

proof fn ends_after(rows: Rulings, name: Name, date: Date, count: Int) {
  require ends_within(rows, name, date, count)

  claim ends(rows, name, date)
}

// A name that gives way to one whose synonyms end has synonyms that end.
proof fn ends_through(rows: Rulings, name: Name, senior: Name, date: Date) {
  require senior_of(rows, name, date) == senior, ends(rows, senior, date)

  claim ends(rows, name, date)

  prove every links: Links {
    if ends_within(rows, senior, date, links.count) { ends(rows, name, date) }
  } by {
    ends_after(rows, name, date, max(links.count, 0) + 1)
  }
}

// If every name whose link has changed still ends, then so does each name that ended before.
proof fn still_ends(was: Rulings, now: Rulings, name: Name, date: Date, count: Int) {
  require every other: Name {
    senior_of(now, other, date) == senior_of(was, other, date) or ends(now, other, date)
  }

  require ends_within(was, name, date, count)

  claim ends(now, name, date)

  if senior_of(now, name, date) is some(senior) {
    if senior_of(was, name, date) == senior {
      still_ends(was, now, senior, date, count - 1)
      ends_through(now, name, senior, date)
    }
  }
}

proof fn leads_after(rows: Rulings, name: Name, target: Name, date: Date, count: Int) {
  require leads_within(rows, name, target, date, count)

  claim leads_to(rows, name, target, date)
}

// A name leads to itself, and to whatever its senior does.
proof fn one_link_on(rows: Rulings, name: Name, target: Name, date: Date) {
  claim leads_by_its_senior(rows, name, target, date)

  if name != target and senior_of(rows, name, date) is some(senior) {
    prove every links: Links {
      if leads_within(rows, senior, target, date, links.count) {
        leads_to(rows, name, target, date)
      }
    } by {
      leads_after(rows, name, target, date, max(links.count, 0) + 1)
    }
  }
}

// A name that ended without meeting `junior` still ends, if only that one's link has changed.
proof fn ends_apart(was: Rulings, now: Rulings, name: Name, junior: Name, date: Date, count: Int) {
  require every other: Name {
    other == junior or senior_of(now, other, date) == senior_of(was, other, date)
  }

  require ends_within(was, name, date, count), not leads_to(was, name, junior, date)

  claim ends(now, name, date)

  one_link_on(was, name, junior, date)
  if senior_of(was, name, date) is some(senior) {
    ends_apart(was, now, senior, junior, date, count - 1)
    ends_through(now, name, senior, date)
  }
}

// A ruling leaves no loop if it reverses a link, or links `junior` to a name that doesn't lead back
// to it on that day or any later one.
proof fn no_new_loop(was: Catalog, now: Rulings, junior: Name, ruling: Ruling) {
  require adds_ruling(was.rulings, now, junior, ruling)
  require if ruling.senior is some(senior) {
    not leads_to_from(was.rulings, senior, junior, ruling.stamp.date)
  }

  claim if was.is_sound() {
    every name: Name, date: Date { ends(now, name, date) }
  }

  if was.is_sound() {
    prove every date: Date {
      if ruling.stamp.date <= date { ends(now, junior, date) }
    } by {
      if ruling.senior is some(senior) {
        prove every links: Links {
          if ends_within(was.rulings, senior, date, links.count) { ends(now, senior, date) }
        } by {
          ends_apart(was.rulings, now, senior, junior, date, links.count)
        }

        ends_through(now, junior, senior, date)
      }
    }

    prove every name: Name, date: Date, links: Links {
      if ends_within(was.rulings, name, date, links.count) { ends(now, name, date) }
    } by {
      still_ends(was.rulings, now, name, date, links.count)
    }
  }
}
