// Emergencies alone. A long journey has few rejections, so here both managers declare and end rules
// as the hours pass.
import server/scenarios
import /src/model { Person }
import /src/samples
import /src/scenes { with_team }
import ./driver { Journey }

with scenarios

data Turn { is_mia: Bool, hours_later: Pause, ends: u8? }

table Pause | hours: Int {
  at_once   | 0
  soon      | 1
  next_day  | 23
}

type Turns = List<Turn> where 1 <= it.size <= 30

test "declarations among withdrawals and rejections agree with the plain model" (turns: Turns) {
  set_time_limit(120s)
  with_team(team => {
    var journey = Journey { team }
    for turn in turns {
      journey.pass_time(1h * turn.hours_later.hours)
      person: Person = if turn.is_mia { :mia } else { :max }
      open = journey.model.requests.filter(it => it.is_open())
      if turn.ends is some(choice) and not open.is_empty() {
        journey.drop(open[Int(choice) % open.size].id, person)
      } else {
        _ = journey.try_to_declare(person, samples.rule(:allow))
      }

      journey.compare_rules()
    }
  })
}
