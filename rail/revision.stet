// What a change of fares does to the claims that have been filed.
//
// Every caller waits for a revision, and most revisions are for one of many operators, or for a
// date that no claim has reached. So it passes over the employees whom it can't affect.

import time { Date }
import ./account { Account, Change }
import ./coverage { Coverage }
import ./fares { Fares, a_table_has_no_other_effect }
import ./journey { Journey }
import ./pricing { amount_for, check_fares, has_fares }
import ./problem { Problem }

// The operator's table that starts on that day has been put or removed, which leaves these fares.
pub data Revision { operator: Str, first_day: Date, fares: Fares }

pub spec fn Revision.is_of(self, old_fares: Fares) -> Bool {
  @fares.matches_except(old_fares, @operator, @first_day)
}

// Returns the employee's claims whose amounts would change. Fails if one would have no fare.
pub fn Revision.changes(self, employee: Str, account: Account, old_fares: Fares) -> List<Change>
    fails Problem {
  proved require @is_of(old_fares)
  proved require every _, journey in account.claims { has_fares(journey, old_fares) }
  claim succeeds == every _, journey in account.claims { has_fares(journey, @fares) }
  claim if succeeds {
    account.are_changes(result, employee, old_fares, account.passes, @fares)
  }

  if not account.claims.any((_, journey) => @may_affect(journey)) {
    prove every _, journey in account.claims {
      has_fares(journey, @fares)
        and amount_for(journey, account.passes, @fares)
          == amount_for(journey, account.passes, old_fares)
    } by {
      other_tables_set_the_price(self, journey, account.passes, old_fares)
    }

    return []
  }

  for id, journey in account.claims {
    check_fares(journey, @fares) catch _ { fail Problem.claim_needs_fare(employee, id) }
  }

  account.changes(employee, old_fares, account.passes, @fares)
}

fn Revision.may_affect(self, journey: Journey) -> Bool {
  @first_day <= journey.date and journey.rides.any(ride => ride.operator == @operator)
}

proof fn other_tables_set_the_price(
  revision: Revision,
  journey: Journey,
  passes: [Coverage],
  old_fares: Fares,
) {
  require revision.is_of(old_fares), has_fares(journey, old_fares), not revision.may_affect(journey)
  claim has_fares(journey, revision.fares)
  claim amount_for(journey, passes, revision.fares) == amount_for(journey, passes, old_fares)

  // Each ride is priced from the same scale, so it comes to the same amount.
  Revision { operator, first_day, fares } = revision
  prove every ride in journey.rides {
    fares.scale_on(ride.operator, journey.date) == old_fares.scale_on(ride.operator, journey.date)
  } by {
    a_table_has_no_other_effect(old_fares, fares, operator, first_day, ride.operator, journey.date)
  }
}
