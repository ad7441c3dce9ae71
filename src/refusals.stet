// Why a request isn't run. `clause` is the id of one of the policy's clauses, or of a standing one.
// `path_option` is set if the reason is about where that option's path leads.
pub data Refusal { clause: Text, reason: Text, path_option: Text? = none }

// A run may see into folders that its requester can't.
pub fn Refusal.reason_for_requester(self) -> Text {
  if @path_option is some(option) { "{option} isn't an approved path" } else { @reason }
}

// The clauses that are part of every policy without being written in it.
pub table StandingClause | id: Str {
  unknown_option         | "unknown-option"
  ambiguous_option       | "ambiguous-option"
  extra_operand          | "extra-operand"
  bad_value              | "bad-value"
  bad_path               | "bad-path"
  conflicting_values     | "conflicting-values"
  not_approved           | "not-approved"
}

pub fn StandingClause.refusal(self, reason: Str) -> Refusal { Refusal { clause: @id, reason } }
