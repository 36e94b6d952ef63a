// What a caller is told when the catalog refuses a request.
import error
import ./catalog { Refusal }

pub fn refused(refusal: Refusal) -> error.Error {
  match refusal {
    :date_closed =>
      error.conflict("Records can no longer be added for that day.", code: "{refusal}")
  }
}
