// The route that says what a cited name or specimen meant on a date, and what it means now.
import error
import json { Json }
import time { Date }
import server/http { Request, SignedIn }
import server/rules
import server/verbs { Verbs }
import ./catalog {
  Catalog, Stamp, Subject, is_chain, latest, one_chain, ruling_on, same_holotypes, standing_on,
}
import ./labels { Name, SpecimenId }
import ./refusals { refused }
import ./state { database }

pub fn add_routes(edit router: http.Router<Text>) { router.write("POST /citations", resolve) }

data Citation is Json {
  name: Name?,
  specimen: SpecimenId?,
  date: Date,
  with_holotypes: Bool = false,
}

// `chain` goes from the cited name, or the specimen's identification, to the accepted name.
// `holotypes` has an entry for each of those names, and is left out unless it's asked for.
data Meaning { accepted_name: Name, chain: List<Name>, holotypes: List<SpecimenId?>? }

// `then` is none if the subject wasn't yet on record. It can't change once `is_final` is true.
data Answer { then: Meaning?, now: Meaning, is_final: Bool }
Answer is Json { writes_null = true }

fn resolve(caller: SignedIn<Text>, request: Request, citation: Citation) -> Answer {
  subject: Subject = match (citation.name, citation.specimen) {
    (some(name), none) => :name(name)
    (none, some(specimen)) => :specimen(specimen)
    else => fail error.bad_request("Cite either a name or a specimen.")
  }

  if not database.state().catalog.is_live { fail refused(:not_live) }
  close_if_past(caller, citation.date)
  database.read(
    request,
    state => answer(state.catalog, subject, citation.date, citation.with_holotypes),
  )
}

// The clock alone can't make an answer final. A record from just before midnight may still be on
// its way to the disk, and the clock may be set back. So the first citation of a past day saves
// that the day is closed, and takes its turn behind any such record.
fn close_if_past(caller: SignedIn<Text>, date: Date) {
  if database.state().catalog.is_closed(date) { return }
  today = time.date(Clock.now())
  if date > today { fail refused(:future_date) }

  if date == today { return }

  database.change(rules.caller(caller), (state, tx) => {
    tx.allow_when_full()
    if date < time.date(tx.now) { state.catalog.close_through(date) }
  })
}

fn answer(catalog: Catalog, subject: Subject, date: Date, with_holotypes: Bool) -> Answer {
  claim succeeds == catalog.is_on_record(subject, latest)
  claim if succeeds {
    result.then == meaning_on(catalog, subject, :then(date), with_holotypes)
      and some(result.now) == meaning_on(catalog, subject, :now, with_holotypes)
      and result.is_final == not catalog.is_open(date)
  }

  // `now` shows a name's holotype just when it has one.
  claim if succeeds and with_holotypes {
    result.now.holotypes is some(holotypes)
      and holotypes.size == result.now.chain.size
      and every at, name in result.now.chain {
        holotypes[at] == catalog.holotypes.row(name)?.specimen
      }
  }

  Answer {
    then: meaning_on(catalog, subject, :then(date), with_holotypes),
    now: error.found(meaning_on(catalog, subject, :now, with_holotypes)),
    is_final: catalog.is_closed(date),
  }
}

// A `then` may be final, so unlike `now`, it can't show every holotype that arrives later.
type When = then(Date) | now

fn When.date(self) -> Date {
  if self is :then(date) { date } else { latest }
}

fn meaning_on(catalog: Catalog, subject: Subject, when: When, with_holotypes: Bool) -> Meaning? {
  spec date = when.date()
  claim if catalog.named(subject, date) is some(name) {
    result is some(meaning)
      and is_chain(catalog.rulings, name, date, meaning.chain)
      and meaning.chain.last() == meaning.accepted_name
  } else {
    result is none
  }

  // A reader is never told of a name that nobody had used by that date. It's on record by then,
  // unless the record that leads to it came in a batch.
  claim if catalog.knows_its_names() and result is some(meaning) {
    every at, name in meaning.chain {
      catalog.is_on_record(:name(name), latest)
        and (catalog.is_on_record(:name(name), date)
          or stamp_before(catalog, subject, date, meaning.chain, at)?.entered is not none)
    }
  }

  claim if result is some(meaning) {
    if meaning.holotypes is some(holotypes) {
      with_holotypes and holotypes.size == meaning.chain.size and every at, name in meaning.chain {
        holotypes[at] == match when {
          :then(_) => catalog.shown_for(name, subject, meaning.chain, date)
          :now => catalog.holotypes.row(name)?.specimen
        }
      }
    } else {
      not with_holotypes
    }
  }

  // Nobody is sent for another name's specimen, or for one that didn't yet define the name.
  claim if result is some(meaning) and meaning.holotypes is some(holotypes) {
    every at, name in meaning.chain {
      if holotypes.get(at) is some(some(specimen)) {
        catalog.holotypes.row(name) is some(own)
          and own.specimen == specimen
          and own.stamp.date <= date
      }
    }
  }

  chain = catalog.chain_on(try catalog.name_on(subject, when.date()), when.date())
  holotypes: List<SpecimenId?>? = match when {
    _ if not with_holotypes => none
    :then(day) => catalog.holotypes_on(subject, chain, day)
    :now => chain.map(name => catalog.holotypes.get(name)?.specimen)
  }

  Meaning { accepted_name: chain[chain.size - 1], chain, holotypes }
}

// The stamp of the record that leads to `chain[at]`. A cited name itself has none.
spec fn stamp_before(
  catalog: Catalog,
  subject: Subject,
  date: Date,
  chain: [Name],
  at: Int,
) -> Stamp? {
  if 0 < at < chain.size {
    return ruling_on(catalog.rulings, chain[at - 1], date)?.stamp
  }

  :specimen(id) = subject else return none
  standing_on(catalog.identifications, id, date)?.stamp
}

// Every change keeps the past (see `State.rules`), so a final answer is given again after it, and
// doesn't turn into a refusal.
pub proof fn final_answer_stands(
  earlier: Catalog,
  later: Catalog,
  subject: Subject,
  date: Date,
  with_holotypes: Bool,
) {
  require later.keeps_past_of(earlier), earlier.knows_its_names(), earlier.knows_its_batches()

  // Only a subject that had no answer before can be refused.
  claim if answer(later, subject, date, with_holotypes) fails {
    not (answer(earlier, subject, date, with_holotypes) returns _)
  }

  claim if answer(earlier, subject, date, with_holotypes) returns first and first.is_final {
    if answer(later, subject, date, with_holotypes) returns second {
      second.is_final and second.then == first.then
    }
  }

  if earlier.is_closed(date) and earlier.named(subject, date) is some(name) {
    prove earlier.is_on_record(subject, latest)
    prove every other in earlier.chain_on(name, date) { earlier.is_on_record(:name(other), latest) }
    one_chain(
      earlier.rulings,
      later.rulings,
      name,
      date,
      earlier.chain_on(name, date),
      later.chain_on(name, date),
    )

    same_holotypes(earlier, later, subject, earlier.chain_on(name, date), date)
  }
}

// The only change is that a null may have become the holotype that its name has in `catalog`.
spec fn only_gains_holotypes(first: Meaning, second: Meaning, catalog: Catalog) -> Bool {
  second.accepted_name == first.accepted_name
    and second.chain == first.chain
    and if first.holotypes is some(had) {
      second.holotypes is some(has) and has.size == had.size and every at, name in first.chain {
        has.get(at) == had.get(at)
          or (had.get(at) is some(none)
            and has.get(at) == some(catalog.holotypes.row(name)?.specimen))
      }
    } else {
      second.holotypes is none
    }
}

// `Catalog.add_batch` keeps the answers, so a subject that had one gets the same again for any
// date, except that `now` shows the batch's holotypes.
pub proof fn batch_changes_no_answer(
  earlier: Catalog,
  later: Catalog,
  subject: Subject,
  date: Date,
  with_holotypes: Bool,
) {
  require later.keeps_answers_of(earlier), earlier.knows_its_names(), earlier.knows_its_batches()

  claim if answer(later, subject, date, with_holotypes) fails {
    not (answer(earlier, subject, date, with_holotypes) returns _)
  }

  claim if answer(earlier, subject, date, with_holotypes) returns first {
    if answer(later, subject, date, with_holotypes) returns second {
      second.then == first.then and only_gains_holotypes(first.now, second.now, later)
    }
  }

  same_meaning(earlier, later, subject, :then(date), with_holotypes)

  // `now` keeps its chain too, so its holotypes are those of the same names.
  same_meaning(earlier, later, subject, :now, with_holotypes)
}

// An old subject's chain has only old names, whose links a batch leaves alone.
proof fn same_meaning(
  earlier: Catalog,
  later: Catalog,
  subject: Subject,
  when: When,
  with_holotypes: Bool,
) {
  require later.keeps_answers_of(earlier), earlier.knows_its_names(), earlier.knows_its_batches()

  claim if earlier.is_on_record(subject, latest)
      and meaning_on(earlier, subject, when, with_holotypes) returns first {
    if meaning_on(later, subject, when, with_holotypes) returns second {
      match when {
        :then(_) => second == first
        :now => first is some(before)
          and second is some(after)
          and only_gains_holotypes(before, after, later)
      }
    }
  }

  date = when.date()
  if earlier.is_on_record(subject, latest) and earlier.named(subject, date) is some(name) {
    one_chain(
      earlier.rulings,
      later.rulings,
      name,
      date,
      earlier.chain_on(name, date),
      later.chain_on(name, date),
    )

    same_holotypes(earlier, later, subject, earlier.chain_on(name, date), date)
  }
}
