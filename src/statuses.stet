// How far an order has got in the tape room.
import ./planner/plans { Plan }

pub type Status = waiting | taken(operator: Text) | done | cancelled

// An order with no tapes gives an operator nothing to do.
pub fn at_issue(plan: Plan) -> Status {
  if plan.loads.is_empty() { :done } else { :waiting }
}

pub fn Status.label(self) -> Text {
  match self {
    :waiting => "waiting"
    :taken(operator) => "taken by {operator}"
    :done => "done"
    :cancelled => "cancelled"
  }
}
