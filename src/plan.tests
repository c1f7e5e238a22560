import ./markdown

// The old order is 2, 1, 0, which uses "trade" once too early.
const circle = """
  # A
  To **trade**, send a ship or two ships.
  # B
  A **ship** goes from port to port to port.
  # C
  A **port** is for trade.
  """

fn plan_for(proposed: [Size]) -> Plan? { Plan.checked(Survey.of(markdown.parse(circle)), proposed) }

test "a plan lists the early uses, and adds them up" {
  plan = plan_for([2, 1, 0]) else panic("the old order is always accepted")
  expect plan.reminders == [Use { section: 2, term: "trade", defined_in: 0, count: 1 }]
  expect plan.score == 1 and plan.old_score == 1
}

test "an order that scores worse than the old one is refused" { expect plan_for([0, 2, 1]) is none }

test "an order can't score better by losing a section" { expect plan_for([1, 0]) is none }
