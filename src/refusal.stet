// Why a step in a proposal's life can be refused. A case's name is the code that the client gets.
import error

pub table Refusal     | status: u16 | message: error.Sentence {
  not_author          | 403         | "Only the author can do that."
  own_proposal        | 403         | "Someone other than the author has to do that."
  not_manager         | 403         | "Only a risk manager can do that."
  not_reviewer        | 403         | "Only an analyst or a risk manager can do that."
  wrong_stage         | 409         | "That can't be done at this stage."
  too_late            | 409         | "The emergency rule has expired."
  recently_rejected   | 409         | "An emergency rule of yours was rejected in the last 24 hours."
  no_such_rule        | 409         | "The change names a rule that isn't live."
  already_approved    | 409         | "You, or someone in your role, already approved."
  not_replayed        | 409         | "Replay the proposal at this stage first."
  not_latest_replay   | 409         | "That isn't the proposal's latest replay."
  change_corrected    | 409         | "The change was corrected during the replay. Replay again."
  results_too_old     | 409         | "The results are a day old. Replay again."
  rules_changed       | 409         | "The live rules have changed. Replay again."
  outcomes_changed    | 409         | "New outcomes have come in. Replay again."
  no_known_outcomes   | 409         | "The replay covered no known outcome."
  hidden_by_emergency | 409         | "An emergency rule hid changes. Replay once it's ratified or gone."
  terms_not_met       | 409         | "The replay doesn't meet every term. A later one may."
}

pub fn Refusal.to_error(self) -> error.Error { error.new(@status, @message, code: "{self}") }
