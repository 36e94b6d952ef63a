// The proofs that a citation's answer stands, and the terms that only claims on citations use.
part of citations

// The stamp of the record that leads to `chain[at]`. A cited name itself has none.
spec fn stamp_before(
  catalog: Catalog,
  subject: Subject,
  date: Date,
  chain: [Name],
  at: Int,
) -> Stamp? {
  if 0 < at < chain.size {
    return ruling_on(catalog.rulings, chain[at - 1], date)?.stamp
  }

  :specimen(id) = subject else return none
  standing_on(catalog.identifications, id, date)?.stamp
}

// The only change is that a null may have become the holotype that its name has in `catalog`.
spec fn only_gains_holotypes(first: Meaning, second: Meaning, catalog: Catalog) -> Bool {
  second.accepted_name == first.accepted_name
    and second.chain == first.chain
    and if first.holotypes is some(had) {
      second.holotypes is some(has) and has.size == had.size and every at, name in first.chain {
        has.get(at) == had.get(at)
          or (had.get(at) is some(none)
            and has.get(at) == some(catalog.holotypes.row(name)?.specimen))
      }
    } else {
      second.holotypes is none
    }
}

// Every change keeps the past (see `State.rules`), so a final answer is given again after it, and
// doesn't turn into a refusal.
pub proof fn final_answer_stands(
  earlier: Catalog,
  later: Catalog,
  subject: Subject,
  date: Date,
  with_holotypes: Bool,
) {
  require later.keeps_past_of(earlier), earlier.knows_its_names(), earlier.knows_its_batches()

  // Only a subject that had no answer before can be refused.
  claim if answer(later, subject, date, with_holotypes) fails {
    not (answer(earlier, subject, date, with_holotypes) returns _)
  }

  claim if answer(earlier, subject, date, with_holotypes) returns first and first.is_final {
    if answer(later, subject, date, with_holotypes) returns second {
      second.is_final and second.then == first.then
    }
  }

  if earlier.is_closed(date) and earlier.named(subject, date) is some(name) {
    prove earlier.is_on_record(subject, latest)
    prove every other in earlier.chain_on(name, date) { earlier.is_on_record(:name(other), latest) }
    one_chain(
      earlier.rulings,
      later.rulings,
      name,
      date,
      earlier.chain_on(name, date),
      later.chain_on(name, date),
    )

    same_holotypes(earlier, later, subject, earlier.chain_on(name, date), date)
  }
}

// `Catalog.add_batch` keeps the answers, so a subject that had one gets the same again for any
// date, except that `now` shows the batch's holotypes.
pub proof fn batch_only_adds_holotypes_to_now(
  earlier: Catalog,
  later: Catalog,
  subject: Subject,
  date: Date,
  with_holotypes: Bool,
) {
  require later.keeps_answers_of(earlier), earlier.knows_its_names(), earlier.knows_its_batches()

  claim if answer(later, subject, date, with_holotypes) fails {
    not (answer(earlier, subject, date, with_holotypes) returns _)
  }

  claim if answer(earlier, subject, date, with_holotypes) returns first {
    if answer(later, subject, date, with_holotypes) returns second {
      second.then == first.then and only_gains_holotypes(first.now, second.now, later)
    }
  }

  meaning_after_a_batch(earlier, later, subject, :then(date), with_holotypes)

  // `now` keeps its chain too, so its holotypes are those of the same names.
  meaning_after_a_batch(earlier, later, subject, :now, with_holotypes)
}

// An old subject's chain has only old names, whose links a batch leaves alone.
proof fn meaning_after_a_batch(
  earlier: Catalog,
  later: Catalog,
  subject: Subject,
  when: When,
  with_holotypes: Bool,
) {
  require later.keeps_answers_of(earlier), earlier.knows_its_names(), earlier.knows_its_batches()

  claim if earlier.is_on_record(subject, latest)
      and meaning_on(earlier, subject, when, with_holotypes) returns first {
    if meaning_on(later, subject, when, with_holotypes) returns second {
      match when {
        :then(_) => second == first
        :now => first is some(before)
          and second is some(after)
          and only_gains_holotypes(before, after, later)
      }
    }
  }

  date = when.date()
  if earlier.is_on_record(subject, latest) and earlier.named(subject, date) is some(name) {
    one_chain(
      earlier.rulings,
      later.rulings,
      name,
      date,
      earlier.chain_on(name, date),
      later.chain_on(name, date),
    )

    same_holotypes(earlier, later, subject, earlier.chain_on(name, date), date)
  }
}
