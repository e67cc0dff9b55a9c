// One employee's passes and claims, and what a change would do to those claims.

import ./coverage { Coverage }
import ./fares { Fares }
import ./journey { Journey }
import ./pricing { amount_for, price }

// The claims are kept by id. No amount is stored, so none can be out of date.
pub data Account { passes: List<Coverage> = [], claims: Map<Text, Journey> = Map() }

pub spec fn Account.has_no_empty_id(self) -> Bool {
  (every pass in @passes { pass.id != "" }) and every id, _ in @claims { id != "" }
}

// A claim whose amount, in yen, was changed by a pass or a fare.
pub data Change { employee: Text, claim_id: Text, old_amount: Int, new_amount: Int }

pub spec fn names_no_claim_twice(changes: [Change]) -> Bool {
  every later in 0..changes.size {
    every earlier in 0..later {
      changes[earlier].employee != changes[later].employee
        or changes[earlier].claim_id != changes[later].claim_id
    }
  }
}

pub spec fn is_in_order(changes: [Change]) -> Bool {
  every at in 1..changes.size {
    (first, next) = (changes[at - 1], changes[at])
    if first.employee == next.employee {
      first.claim_id <= next.claim_id
    } else {
      first.employee < next.employee
    }
  }
}

// The changes name exactly the claims whose amounts would differ, once each and with both amounts.
pub spec fn Account.are_changes(
  self,
  changes: [Change],
  employee: Str,
  old_fares: Fares,
  new_passes: [Coverage],
  new_fares: Fares,
) -> Bool {
  names_no_claim_twice(changes)
    and (every change in changes {
      change.employee == employee
        and change.old_amount != change.new_amount
        and @claims.get(change.claim_id) is some(journey)
        and change.old_amount == amount_for(journey, @passes, old_fares)
        and change.new_amount == amount_for(journey, new_passes, new_fares)
    })
    and every id, journey in @claims {
      amount_for(journey, @passes, old_fares) == amount_for(journey, new_passes, new_fares)
        or any change in changes { change.claim_id == id }
    }
}

// Returns the claims whose amounts would differ under the new passes and fares.
pub fn Account.changes(
  self,
  employee: Str,
  old_fares: Fares,
  new_passes: [Coverage],
  new_fares: Fares,
) -> List<Change> {
  claim @are_changes(result, employee, old_fares, new_passes, new_fares)

  var changes = List<Change>()
  for claim_id, journey in @claims {
    old_amount = price(journey, @passes, old_fares).amount
    new_amount = price(journey, new_passes, new_fares).amount
    if old_amount != new_amount {
      changes.push(Change { employee, claim_id, old_amount, new_amount })
    }
  }

  changes
}

pub fn sort_changes(edit changes: List<Change>) {
  claim is_permutation(changes, old changes) and is_in_order(changes)
  claim if names_no_claim_twice(old changes) { names_no_claim_twice(changes) }

  changes.sort_by(change => (change.employee[..], change.claim_id[..]))
}
