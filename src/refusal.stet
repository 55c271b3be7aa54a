// Why a step in a proposal's life can be refused.
import error

pub type Refusal = wrong_stage | not_author | own_proposal | not_manager | too_late | no_such_rule

pub fn Refusal.to_error(self) -> error.Error {
  match self {
    :wrong_stage => error.conflict("That can't be done at this stage.", code: "{self}")
    :no_such_rule => error.conflict("The change names a rule that isn't live.", code: "{self}")
    :too_late => error.conflict("The emergency rule has expired.", code: "{self}")
    :not_manager => error.forbidden("Only a risk manager can do that.", code: "{self}")
    :not_author => error.forbidden("Only the author can do that.", code: "{self}")
    :own_proposal =>
      error.forbidden("Someone other than the author has to do that.", code: "{self}")
  }
}
