// Who may do what. The service is for one working group, so access goes by role alone.
import error
import json { Json }
import server/http
import server/saved_state { Tx }
import server/verbs

// Each role includes those of a lower rank. Accounts store the rank, so don't renumber them.
pub table Role | rank: Int {
  applicant    | 0
  volunteer    | 1
  editor       | 2
  chair        | 3
}

pub Role is Json

// A chair whom the operator appoints has a higher rank than `Role.chair`'s, and the library lets
// staff change only those of a lower rank than their own.
pub fn Role.of_rank(rank: Int) -> Role {
  if rank > Role.chair.rank { return :chair }
  Role.all.first_where(role => role.rank == rank) else panic("an account has an unknown role")
}

// Returns the rank for the operator's next chair, given those of the members.
pub fn rank_to_appoint(ranks: [Int]) -> Int {
  claim result > Role.chair.rank and every rank in ranks { result > rank }

  max(ranks.max() else 0, Role.chair.rank) + 1
}

// A handler takes one of these first, to name the lowest role that may call it.
pub type Volunteer = verbs.HasRole<Text, 1>
pub type Editor = verbs.HasRole<Text, 2>
pub type Chair = http.Staff<Text>

// The library has already refused a caller whose role is too low, but a proof can't see that. So a
// change calls this first, and the rules about roles in `State.rules` are proved from it.
pub fn check_role(tx: Tx, least: Role) {
  claim succeeds == (tx.role >= least.rank)

  if tx.role < least.rank { fail error.forbidden() }
}
