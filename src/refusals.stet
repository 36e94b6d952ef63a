// What a caller is told when the catalog refuses a request.
import error
import ./catalog { Refusal }

pub fn refused(refusal: Refusal) -> error.Error {
  error.new(status(refusal), message(refusal), code: "{refusal}")
}

table status(refusal: Refusal) -> u16 {
  :unknown_name => 404
  :date_closed or :already_a_synonym or :not_a_synonym or :synonym_loop => 409
}

table message(refusal: Refusal) -> error.Sentence {
  :date_closed       => "Records can no longer be added for that day."
  :unknown_name      => "No record mentions that name."
  :already_a_synonym => "That name is already a synonym. Reverse that ruling first."
  :not_a_synonym     => "That name isn't a synonym."
  :synonym_loop      => "That ruling would make a name give way to itself."
}
