// Decides whether a policy's clauses permit a request.
import ./clauses { Clause }
import ./refusals { Refusal, StandingClause }
import ./requests { Request }
import ./spec/clause_meaning { is_approved, is_broken, is_listed, is_permitted }

// Returns why the request is refused, or none if it's permitted. Of several broken clauses, it
// names the first in the policy.
pub fn find_refusal(clauses: [Clause], request: Request) -> Refusal? {
  claim (result is none) == is_permitted(clauses, request)

  // A refusal names a clause that really is broken.
  claim if result is some(refusal) {
    (any clause in clauses { clause.id == refusal.clause and is_broken(clause, request) })
      or (refusal.clause == "not-approved"
        and any argument in request.arguments { not is_approved(argument, clauses, request) })
  }

  // However the clauses are combined, no path or date gets through that the reviewers didn't list.
  claim if result is none {
    every argument in request.arguments { is_listed(argument.value, clauses) }
  }

  // Testing a condition searches the whole request, so it's done just once for each clause.
  in_force = clauses.filter(clause => clause.applies_to(request))
  for clause in in_force {
    if clause.rule.value.objection(request) is some(reason) {
      path_option: Text? = if clause.rule.value is :folders(rule) { rule.option } else { none }
      return Refusal { clause: clause.id, reason, path_option }
    }
  }

  unapproved = try request.arguments.first_where(argument => {
    not in_force.any(clause => clause.rule.value.covers(argument))
  })

  StandingClause.not_approved.refusal("no clause approves {unapproved.name} in this request")
}
