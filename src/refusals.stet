// What a caller is told when a request is refused.
import error
import json
import server/http { Request, Response }
import ./catalog { Refusal }

// The server library calls an unknown field `unknown_name`, which here is a species and gets 404.
pub fn error_reply(request: Request, failure: error.Error) -> Response {
  if failure.status != 400 or failure.client_code() != "unknown_name" {
    return http.coded_errors(request, failure)
  }

  http.coded_errors(request, unknown_field(error.field_of(failure)))
}

pub fn unknown_field(name: Str) -> error.Error {
  error.with_field(error.bad_request("isn't a known field", code: "unknown_field"), name)
}

// The same, with `record` if the failure is about one of a batch's records, or a field of one.
pub fn batch_error_reply(request: Request, failure: error.Error) -> Response {
  reply = error_reply(request, failure)
  position = record_in(error.field_of(failure)) else return reply
  text = reply.bytes()?.utf8() else panic("an error's body is text")
  var body = json.Tree.read_json(text) else panic("an error's body is JSON")
  _ = body.put("record", :number(json.Number.from_int(position)))
  http.json(reply.status, body.json())
}

// The server library ignores a query that a route doesn't read, so `?dry_run=true` would be saved.
// Each handler that changes a record or a role takes one of these.
pub type NoQuery {}

pub NoQuery is http.Input {
  source = :request

  fn read(request: Request, _name: Str) -> NoQuery {
    if request.target().cut('?').1 is some(query) and not query.is_empty() {
      fail error.bad_request("This route takes no query parameters.")
    }

    NoQuery {}
  }
}

pub fn refused(refusal: Refusal) -> error.Error {
  error.new(status(refusal), message(refusal), code: "{code(refusal)}")
}

// A malformed record is refused by the server library before the handler runs, and its position is
// then only in the text of the error's field. This puts it there too, so that `batch_error_reply`
// finds it in one way for both kinds of refusal. The field also begins the error's message.
pub fn refused_record(refusal: Refusal, position: Int) -> error.Error {
  error.with_field(refused(refusal), "records[{position}]")
}

// Returns 3 for "records[3].name".
fn record_in(field: Str) -> Int? { (try field.strip_prefix("records[")).cut(']').0.to_int() }

// Some refusals differ from another only in their message.
table code(refusal: Refusal) -> Refusal {
  :ruled_later      => :date_closed
  :undated_in_batch => :date_needed
  else              => refusal
}

table status(refusal: Refusal) -> u16 {
  :date_needed or :undated_in_batch or :future_date => 400
  :unknown_name or :unknown_specimen => 404
  else                               => 409
}

table message(refusal: Refusal) -> error.Sentence {
  :date_closed       => "Records can no longer be added for that day."
  :ruled_later       => "That name has a later ruling, and its rulings have to come oldest first."
  :date_needed       => "Until the catalog is live, each record needs a date."
  :undated_in_batch  => "Each record in a batch needs a date."
  :future_date       => "That date is in the future."
  :not_live          => "The catalog isn't live yet, since its earlier history is being entered."
  :already_on_record => "A batch can only identify new specimens and rule on new names."
  :unknown_name      => "No record mentions that name by that date."
  :unknown_specimen  => "That specimen hasn't been identified by that date."
  :already_a_synonym => "That name is already a synonym. Reverse that ruling first."
  :not_a_synonym     => "That name isn't a synonym."
  :synonym_loop      => "That ruling would make a name give way to itself."
  :has_a_holotype    => "That name already has a holotype."
}
