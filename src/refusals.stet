// The ways in which a call is refused.
import error

// A case's name is the word that the caller sees.
pub table Refusal    | status: u16 {
  unauthorized       | 401
  not_found          | 404
  method_not_allowed | 405
  too_large          | 413
  forbidden          | 403
  bad_json           | 400
  missing_field      | 400
  invalid_field      | 400
  bad_team           | 422
  bad_plan           | 422
  bad_target         | 422
  handed_over        | 409
  already_passed     | 409
  held               | 409
  prerequisite       | 409
  not_witnessable    | 409
  stale              | 409
  same_serial        | 409
  not_open           | 409
  not_fixed          | 409
  blocked            | 409
  has_history        | 409
  limit              | 409
}

pub fn Refusal.error(self) -> error.Error {
  error.with_code(error.new(@status), error.code_of(@name))
}
