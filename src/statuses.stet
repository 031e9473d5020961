// How far an order has got in the tape room.
import ./planner/plans { Plan }

pub type Status = waiting | taken(operator: Text) | done | cancelled

// An order with no tapes gives an operator nothing to do.
pub fn at_issue(plan: Plan) -> Status {
  if plan.loads.is_empty() { :done } else { :waiting }
}

pub fn Status.label(self) -> Text {
  match self {
    :waiting => "waiting"
    :taken(operator) => "taken by {operator}"
    :done => "done"
    :cancelled => "cancelled"
  }
}

// An operator can't get an order from another, and nothing follows done or cancelled.
pub table can_become(before: Status, after: Status) -> Bool {
  :waiting  | :taken(_) or :cancelled => true
  :taken(_) | :waiting or :done       => true
  _         | _                       => false
}

pub fn Status.is_open(self) -> Bool { self is :waiting | :taken(_) }
