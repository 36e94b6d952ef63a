// The route that says what a cited name or specimen meant on a date, and what it means now.
part proofs/citations

import error
import json { Json }
import time { Date }
import server/http { Request, SignedIn }
import server/rules
import server/verbs { Verbs }
import ./catalog {
  Catalog, Stamp, Subject, is_chain, latest, one_chain, ruling_on, same_holotypes, standing_on,
}
import ./labels { Name, SpecimenId }
import ./refusals { refused }
import ./state { database }

pub fn add_routes(edit router: http.Router<Text>) { router.write("POST /citations", resolve) }

data Citation is Json {
  name: Name?,
  specimen: SpecimenId?,
  date: Date,
  with_holotypes: Bool = false,
}

// `chain` goes from the cited name, or the specimen's identification, to the accepted name.
// `holotypes` has an entry for each of those names, and is left out unless it's asked for.
data Meaning { accepted_name: Name, chain: List<Name>, holotypes: List<SpecimenId?>? }

// `then` is none if the subject wasn't yet on record. It can't change once `is_final` is true.
data Answer { then: Meaning?, now: Meaning, is_final: Bool }
Answer is Json { writes_null = true }

fn resolve(caller: SignedIn<Text>, request: Request, citation: Citation) -> Answer {
  subject: Subject = match (citation.name, citation.specimen) {
    (some(name), none) => :name(name)
    (none, some(specimen)) => :specimen(specimen)
    else => fail error.bad_request("Cite either a name or a specimen.")
  }

  if not database.state().catalog.is_live { fail refused(:not_live) }
  close_if_past(caller, citation.date)
  database.read(
    request,
    state => answer(state.catalog, subject, citation.date, citation.with_holotypes),
  )
}

// The clock alone can't make an answer final. A record from just before midnight may still be on
// its way to the disk, and the clock may be set back. So the first citation of a past day saves
// that the day is closed, and takes its turn behind any such record.
fn close_if_past(caller: SignedIn<Text>, date: Date) {
  if database.state().catalog.is_closed(date) { return }
  today = time.date(Clock.now())
  if date > today { fail refused(:future_date) }

  if date == today { return }

  database.change(rules.caller(caller), (state, tx) => {
    tx.allow_when_full()
    if date < time.date(tx.now) { state.catalog.close_through(date) }
  })
}

fn answer(catalog: Catalog, subject: Subject, date: Date, with_holotypes: Bool) -> Answer {
  claim succeeds == catalog.is_on_record(subject, latest)
  claim if succeeds {
    result.then == meaning_on(catalog, subject, :then(date), with_holotypes)
      and some(result.now) == meaning_on(catalog, subject, :now, with_holotypes)
      and result.is_final == not catalog.is_open(date)
  }

  // `now` shows a name's holotype just when it has one.
  claim if succeeds and with_holotypes {
    result.now.holotypes is some(holotypes)
      and holotypes.size == result.now.chain.size
      and every at, name in result.now.chain {
        holotypes[at] == catalog.holotypes.row(name)?.specimen
      }
  }

  Answer {
    then: meaning_on(catalog, subject, :then(date), with_holotypes),
    now: error.found(meaning_on(catalog, subject, :now, with_holotypes)),
    is_final: catalog.is_closed(date),
  }
}

// A `then` may be final, so unlike `now`, it can't show every holotype that arrives later.
type When = then(Date) | now

fn When.date(self) -> Date {
  if self is :then(date) { date } else { latest }
}

fn meaning_on(catalog: Catalog, subject: Subject, when: When, with_holotypes: Bool) -> Meaning? {
  spec date = when.date()
  claim if catalog.named(subject, date) is some(name) {
    result is some(meaning)
      and is_chain(catalog.rulings, name, date, meaning.chain)
      and meaning.chain.last() == meaning.accepted_name
  } else {
    result is none
  }

  // A reader is never told of a name that nobody had used by that date. It's on record by then,
  // unless the record that leads to it came in a batch.
  claim if catalog.knows_its_names() and result is some(meaning) {
    every at, name in meaning.chain {
      catalog.is_on_record(:name(name), latest)
        and (catalog.is_on_record(:name(name), date)
          or stamp_before(catalog, subject, date, meaning.chain, at)?.entered is not none)
    }
  }

  claim if result is some(meaning) {
    if meaning.holotypes is some(holotypes) {
      with_holotypes and holotypes.size == meaning.chain.size and every at, name in meaning.chain {
        holotypes[at] == match when {
          :then(_) => catalog.shown_for(name, subject, meaning.chain, date)
          :now => catalog.holotypes.row(name)?.specimen
        }
      }
    } else {
      not with_holotypes
    }
  }

  // Nobody is sent for another name's specimen, or for one that didn't yet define the name.
  claim if result is some(meaning) and meaning.holotypes is some(holotypes) {
    every at, name in meaning.chain {
      if holotypes.get(at) is some(some(specimen)) {
        catalog.holotypes.row(name) is some(own)
          and own.specimen == specimen
          and own.stamp.date <= date
      }
    }
  }

  chain = catalog.chain_on(try catalog.name_on(subject, when.date()), when.date())
  holotypes: List<SpecimenId?>? = match when {
    _ if not with_holotypes => none
    :then(day) => catalog.holotypes_then(subject, chain, day)
    :now => catalog.holotypes_now(chain)
  }

  Meaning { accepted_name: chain[chain.size - 1], chain, holotypes }
}
