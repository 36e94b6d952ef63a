// The route that brings in a drawer's old labels once the catalog is live.
import error
import json { Json }
import time
import server/http { Request, Response }
import server/verbs { Verbs }
import ./catalog { BatchEntry, Catalog, Refusal, RefusedEntry }
import ./records { NewHolotype, NewIdentification, NewReversal, NewSynonym, recorder_name }
import ./refusals { NoQuery, batch_error_reply, refused, refused_record }
import ./roles { Assistant, Role }
import ./state { database }

pub fn add_routes(edit router: http.Router<Text>) {
  // A batch that builds a chain of 2,000 synonyms can take seconds to check for loops. Other
  // writers wait meanwhile, so this is less than the 30 s that they have.
  router.with(http.Options { max_body: 1 << 20, cpu: 20s }, large => {
    large.with_errors(batch_error_reply, group => group.write("POST /batches", add_batch))
  })
}

type NewRecord =
  | identification(NewIdentification)
  | synonym(NewSynonym)
  | reversal(NewReversal)
  | holotype(NewHolotype)

NewRecord is Json { tag = :member("kind") }

type NewRecords = List<NewRecord> where 1 <= it.size <= 2_000, "must have 1 to 2,000 records"

data NewBatch is Json { records: NewRecords, dry_run: Bool = false }

fn add_batch(by: Assistant, request: Request, _: NoQuery, batch: NewBatch) -> Response {
  if by.caller.role < Role.curator.rank
      and batch.records.any(record => record is not :identification(_)) {
    fail error.forbidden("Only a curator can send a batch that has a ruling or a holotype.")
  }

  entries = batch.records.map(record => record.entry())
  database.write(request, by.caller, (state, tx) => {
    summary = summarize(state.catalog, entries)
    state.catalog.add_batch(entries, recorder_name(tx), time.date(tx.now)) catch e {
      match e {
        Refusal(refusal) => fail refused(refusal)
        RefusedEntry(entry) => fail refused_record(entry.refusal, entry.position)
      }
    }

    if not batch.dry_run { return http.json_of(201, summary) }
    tx.dry_run()
    http.json_of(200, summary)
  })
}

fn NewRecord.entry(self) -> BatchEntry {
  match self {
    :identification(new) => BatchEntry { record: new.record(), date: new.date, note: new.note }
    :synonym(new) => BatchEntry { record: new.record(), date: new.date, note: new.note }
    :reversal(new) => BatchEntry { record: new.record(), date: new.date, note: new.note }
    :holotype(new) => BatchEntry { record: new.record(), date: new.date, note: new.note }
  }
}

data Summary is Json { records: Int, new_names: List<Text>, new_specimens: List<Text> }

// `catalog` doesn't have the batch yet.
fn summarize(catalog: Catalog, entries: [BatchEntry]) -> Summary {
  var names = Set<Text>(), specimens = Set<Text>()
  for entry in entries {
    for name in entry.record.names() {
      if not catalog.has(:name(name)) { names.add(Text(name)) }
    }

    if entry.record is :identification(specimen, _) { specimens.add(Text(specimen)) }
  }

  Summary {
    records: entries.size,
    new_names: names.keys().sorted(),
    new_specimens: specimens.keys().sorted(),
  }
}
