// Why a request isn't run. `clause` is the id of one of the policy's clauses, or of a standing one.
pub data Refusal { clause: Text, reason: Text }

// The clauses that are part of every policy without being written in it.
pub table StandingClause | id: Str {
  unknown_option         | "unknown-option"
  ambiguous_option       | "ambiguous-option"
  extra_operand          | "extra-operand"
  bad_value              | "bad-value"
  bad_path               | "bad-path"
  conflicting_values     | "conflicting-values"
  not_approved           | "not-approved"
}

pub fn StandingClause.refusal(self, reason: Str) -> Refusal { Refusal { clause: @id, reason } }
