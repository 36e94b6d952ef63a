// The search for a loop, which follows synonyms over many days at once.
part of catalog

// A new ruling will be its name's last, so it stands on every later day too.
fn Catalog.would_loop(self, junior: Name, senior: Name, date: Date, arrival: Arrival) -> Bool {
  match arrival {
    :alone => @ever_leads_to(senior, junior, date, dead_ends: store.Table())
    :in_batch(was, _) => @would_loop_in_batch(was, junior, senior, date)
  }
}

// A whole batch is one change, so this avoids following a long chain again for each record. Nothing
// leads to a name that hasn't been mentioned, and no old name leads to a new one.
fn Catalog.would_loop_in_batch(self, was: Catalog, junior: Name, senior: Name, date: Date) -> Bool {
  spec applies = @is_partway_from(was) and was.names.row(junior) is none
  claim if applies { result == leads_to_from(@rulings, senior, junior, date) }

  if not @names.has(junior) {
    prove if applies {
      leads_to_from(@rulings, senior, junior, date) == (senior == junior)
    } by {
      nothing_leads_to_an_unknown_name(self, senior, junior, date)
    }

    return senior == junior
  }

  prove if applies { none_leads_to(@rulings, was.names, junior) } by {
    none_leads_outside(@rulings, was.names, junior)
  }

  @ever_leads_to(senior, junior, date, dead_ends: was.names)
}

// A name, on the days from `from` up to but not including `until`. With none, they never end.
data Span { name: Name, from: Date, until: Date? }

// Says whether following synonyms from `name` meets `target` on `from` or on any later day. It
// follows each link for all of its days together, so a long chain isn't walked again for each date.
// It stops at any name in `dead_ends`, which the caller knows not to lead there.
fn Catalog.ever_leads_to(
  self,
  name: Name,
  target: Name,
  from: Date,
  dead_ends: store.Table<Name, Date>,
) -> Bool {
  spec may_stop = none_leads_to(@rulings, dead_ends, target)
  claim if may_stop { result == leads_to_from(@rulings, name, target, from) }

  var pending: List<Span> = [Span { name, from, until: none }]
  while pending.pop() is some(span) {
    invariant every left in pending { left.covers(left.from) }
    invariant every date: Date {
      if may_stop {
        any_leads_to(@rulings, pending, target, date)
          == (from <= date and leads_to(@rulings, name, target, date))
      }
    }

    prove every date: Date { leads_by_its_senior(@rulings, span.name, target, date) } by {
      one_link_on(@rulings, span.name, target, date)
    }

    if span.name == target { return true }
    if not dead_ends.has(span.name) { pending.append(@seniors_during(span)) }
  }

  false
}

// Returns each name that the span's own gives way to, with the span's days on which it does.
fn Catalog.seniors_during(self, span: Span) -> List<Span> {
  claim every senior in result { senior.covers(senior.from) }
  claim every name: Name, date: Date {
    holds(result, name, date)
      == (span.covers(date) and senior_of(@rulings, span.name, date) == name)
  }

  var seniors = List<Span>(), until = span.until
  for number in reverse 0..@rulings.count_under(span.name) {
    // The span's days from `until` on are done, and the rulings that are left decide the others.
    invariant every senior in seniors { senior.covers(senior.from) }
    invariant every name: Name, date: Date {
      holds(seniors, name, date)
        == (span.covers(date)
          and not is_before(date, until)
          and senior_of(@rulings, span.name, date) == name)
    }

    invariant every date: Date {
      if span.from <= date and is_before(date, until) {
        span.covers(date)
          and senior_of(@rulings, span.name, date)
            == last_ruling(@rulings, span.name, date, number)?.senior
      }
    }

    ruling = @ruling(span.name, number)
    from = max(ruling.stamp.date, span.from)
    if until is some(end) and end <= from { continue }
    if ruling.senior is some(name) { seniors.push(Span { name, from, until }) }
    until = from
    if from == span.from { break }
  }

  seniors
}
