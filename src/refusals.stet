// What a caller is told when the catalog refuses a request.
import error
import ./catalog { Refusal }

pub fn refused(refusal: Refusal) -> error.Error {
  code = if refusal == :ruled_later { Refusal.date_closed } else { refusal }
  error.new(status(refusal), message(refusal), code: "{code}")
}

table status(refusal: Refusal) -> u16 {
  :date_needed or :future_date       => 400
  :unknown_name or :unknown_specimen => 404
  else                               => 409
}

table message(refusal: Refusal) -> error.Sentence {
  :date_closed       => "Records can no longer be added for that day."
  :ruled_later       => "That name has a later ruling, and its rulings have to come oldest first."
  :date_needed       => "Until the catalog is live, each record needs a date."
  :future_date       => "That date is in the future."
  :not_live          => "The catalog isn't live yet, since its earlier history is being entered."
  :unknown_name      => "No record mentions that name by that date."
  :unknown_specimen  => "That specimen hasn't been identified by that date."
  :already_a_synonym => "That name is already a synonym. Reverse that ruling first."
  :not_a_synonym     => "That name isn't a synonym."
  :synonym_loop      => "That ruling would make a name give way to itself."
  :has_a_holotype    => "That name already has a holotype."
}
