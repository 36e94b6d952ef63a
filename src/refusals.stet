// What a caller is told when the catalog refuses a request.
import error
import ./catalog { Refusal }

pub fn refused(refusal: Refusal) -> error.Error {
  error.new(status(refusal), message(refusal), code: "{refusal}")
}

fn status(refusal: Refusal) -> u16 {
  if refusal is :unknown_name | :unknown_specimen { 404 } else { 409 }
}

table message(refusal: Refusal) -> error.Sentence {
  :date_closed       => "Records can no longer be added for that day."
  :unknown_name      => "No record mentions that name."
  :unknown_specimen  => "That specimen hasn't been identified."
  :already_a_synonym => "That name is already a synonym. Reverse that ruling first."
  :not_a_synonym     => "That name isn't a synonym."
  :synonym_loop      => "That ruling would make a name give way to itself."
  :has_a_holotype    => "That name already has a holotype."
}
