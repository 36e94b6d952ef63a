// The routes that add records to the catalog, and the one that ends the entry of its earlier
// history.
import error
import json { Json }
import time { Date }
import server/http { Created, Request, Response, SignedIn }
import server/saved_state { Tx }
import server/verbs { Verbs }
import ./catalog { Catalog, Note, Record, Stamp }
import ./labels { SpecimenId, TypedName }
import ./refusals { NoQuery, refused, unknown_field }
import ./roles { Admin, Assistant, Curator }
import ./state { database }

pub fn add_routes(edit router: http.Router<Text>) {
  router.write("POST /identifications", identify)
  router.write("POST /synonyms", declare_synonym)
  router.write("POST /reversals", reverse_synonym)
  router.write("POST /holotypes", record_holotype)
  router.write("POST /go-live", go_live)
}

pub data NewIdentification is Json {
  specimen: SpecimenId,
  name: TypedName,
  date: Date?,
  note: Note = "",
}

pub fn NewIdentification.record(self) -> Record { :identification(@specimen, @name.stored()) }

fn identify(by: Assistant, request: Request, _: NoQuery, new: NewIdentification) -> Response {
  add_record(by.caller, request, new.record(), new.date, new.note)
}

pub data NewSynonym is Json { name: TypedName, synonym_of: TypedName, date: Date?, note: Note = "" }

pub fn NewSynonym.record(self) -> Record { :synonym(@name.stored(), @synonym_of.stored()) }

fn declare_synonym(by: Curator, request: Request, _: NoQuery, new: NewSynonym) -> Response {
  add_record(by.caller, request, new.record(), new.date, new.note)
}

pub data NewReversal is Json { name: TypedName, date: Date?, note: Note = "" }

pub fn NewReversal.record(self) -> Record { :reversal(@name.stored()) }

fn reverse_synonym(by: Curator, request: Request, _: NoQuery, new: NewReversal) -> Response {
  add_record(by.caller, request, new.record(), new.date, new.note)
}

pub data NewHolotype is Json { name: TypedName, specimen: SpecimenId, date: Date?, note: Note = "" }

pub fn NewHolotype.record(self) -> Record { :holotype(@name.stored(), @specimen) }

fn record_holotype(by: Curator, request: Request, _: NoQuery, new: NewHolotype) -> Response {
  add_record(by.caller, request, new.record(), new.date, new.note)
}

// The day on which the record takes effect.
data Recorded is Json { date: Date }

fn add_record(
  caller: SignedIn<Text>,
  request: Request,
  record: Record,
  asked: Date?,
  note: Note,
) -> Response {
  database.write(request, caller, (state, tx) => {
    stamp = stamp_for(state.catalog, tx, asked, note)
    state.catalog.add(record, stamp) catch e { fail refused(e) }
    Created(Recorded { date: stamp.date }).respond()
  })
}

fn go_live(admin: Admin, request: Request, _: NoQuery, body: http.Body) -> Response {
  check_empty(body.bytes)
  database.write(request, admin, (state, tx) => {
    state.catalog.go_live(time.date(tx.now))
    http.empty(204)
  })
}

// Accepts only nothing at all, or `{}`.
fn check_empty(body: [u8]) {
  if body.is_empty() { return }
  fields = json.try_decode<Map<Text, json.RawJson>>(body.utf8_lossy())
    else fail error.bad_request("Going live takes no body, or an empty JSON object.")
  for name, _ in fields { fail unknown_field(name) }
}

fn stamp_for(catalog: Catalog, tx: Tx, asked: Date?, note: Note) -> Stamp {
  claim if succeeds {
    result.date == catalog.effective_date(asked, time.date(tx.now))
      and result.note == note
      and result.last_batch == catalog.last_batch
  }

  date = catalog.effective_date(asked, time.date(tx.now)) catch e { fail refused(e) }
  Stamp { date, recorded_by: recorder_name(tx), note, last_batch: catalog.last_batch }
}

// The name of the member that a change's records are credited to.
pub fn recorder_name(tx: Tx) -> Text {
  tx.members.get(tx.user_id)?.name else panic("no route removes a member")
}
