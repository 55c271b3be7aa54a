// The jobs that people have here. Each account has one, and none includes another: those who judge
// a rule can't touch the evidence, and the admin who hands out roles can't approve anything.
import json { Json }

// `number` is how server/members stores the role, so it must never change.
pub table Role | number: Int {
  unassigned   | 0
  feed         | 1  // the system that sends transactions and their outcomes
  analyst      | 2
  manager      | 3  // a risk manager
  admin        | 4
}

pub Role is Json

pub fn from_number(number: Int) -> Role {
  Role.all.first_where(role => role.number == number) else panic("only these roles are ever saved")
}
