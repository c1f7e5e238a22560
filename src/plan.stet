// The order that the command recommends. Its claims are rules 1 to 5 of NOTES.md, and they hold
// whatever the search proposes.
import ./legacy { Use }
import ./order { Order, is_allowed }
import ./survey { Survey }

pub type Plan {
  pub readonly survey: Survey,
  pub readonly order: Order,
  pub readonly reminders: List<Use>,
  pub readonly score: Int,
  pub readonly old_score: Int,
}
  claim is_allowed(@survey.book, @order)
  claim is_permutation(@reminders, @survey.uses.filter(use => is_early(@order, use)))
  // The reminders are in reading order.
  claim @reminders.map(use => @order.places.get(use.section) else 0).is_sorted()
  claim @score == @reminders.sum(use => use.count)
  claim @old_score == weighted_total(@survey.old_order, @survey.uses)
  claim @score <= @old_score

pub spec fn is_early(order: Order, use: Use) -> Bool {
  order.places.get(use.section) is some(used_at)
    and order.places.get(use.defined_in) is some(defined_at)
    and used_at < defined_at
}

pub spec fn weighted_total(order: Order, uses: [Use]) -> Int {
  uses.filter(use => is_early(order, use)).sum(use => use.count)
}

pub spec fn is_acceptable(survey: Survey, order: Order) -> Bool {
  is_allowed(survey.book, order)
    and weighted_total(order, survey.uses) <= weighted_total(survey.old_order, survey.uses)
}

// Someone who reads from the start never meets a term without its definition or a reminder.
pub proof fn no_reader_is_left_guessing(plan: Plan, use: Use, place: Size) {
  require plan.survey.uses.has(use), plan.order.sections.get(place) == use.section
  claim plan.order.sections[..place].has(use.defined_in) or plan.reminders.has(use)
}

fn early_uses(order: Order, uses: [Use]) -> List<Use> {
  claim result == uses.filter(use => is_early(order, use))

  uses.filter(use => order.places[use.section] < order.places[use.defined_in])
}

// Returns none if the proposed order isn't allowed, or scores worse than the old one.
pub fn Plan.checked(take survey: Survey, proposed: [Size]) -> Plan? {
  claim if result is some(plan) {
    plan.survey == old survey and plan.order.sections == proposed
  }

  // Nothing else is refused.
  claim every order: Order {
    if order.sections == proposed and is_acceptable(old survey, order) { result is not none }
  }

  order = try Order.checked(survey.book, proposed)
  reminders = early_uses(order, survey.uses).sorted_by(use => order.places[use.section])
  score = reminders.sum(use => use.count)
  old_score = early_uses(survey.old_order, survey.uses).sum(use => use.count)
  if score > old_score { return none }

  Plan { survey, order, reminders, score, old_score }
}
