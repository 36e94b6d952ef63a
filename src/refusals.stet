// What a caller is told when a request is refused.
import error
import server/http { Request, Response }
import ./catalog { Refusal }

// The server library calls an unknown field `unknown_name`, which here is a species and gets 404.
pub fn error_reply(request: Request, failure: error.Error) -> Response {
  if failure.status != 400 or failure.client_code() != "unknown_name" {
    return http.coded_errors(request, failure)
  }

  renamed = error.bad_request("isn't a known field", code: "unknown_field")
  http.coded_errors(request, error.with_field(renamed, error.field_of(failure)))
}

pub fn refused(refusal: Refusal) -> error.Error {
  code = if refusal == :ruled_later { Refusal.date_closed } else { refusal }
  error.new(status(refusal), message(refusal), code: "{code}")
}

table status(refusal: Refusal) -> u16 {
  :date_needed or :future_date       => 400
  :unknown_name or :unknown_specimen => 404
  else                               => 409
}

table message(refusal: Refusal) -> error.Sentence {
  :date_closed       => "Records can no longer be added for that day."
  :ruled_later       => "That name has a later ruling, and its rulings have to come oldest first."
  :date_needed       => "Until the catalog is live, each record needs a date."
  :future_date       => "That date is in the future."
  :not_live          => "The catalog isn't live yet, since its earlier history is being entered."
  :unknown_name      => "No record mentions that name by that date."
  :unknown_specimen  => "That specimen hasn't been identified by that date."
  :already_a_synonym => "That name is already a synonym. Reverse that ruling first."
  :not_a_synonym     => "That name isn't a synonym."
  :synonym_loop      => "That ruling would make a name give way to itself."
  :has_a_holotype    => "That name already has a holotype."
}
