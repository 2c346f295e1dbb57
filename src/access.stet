// Who may do what. The service is for one working group, so access goes by role alone.
import server/verbs

// Each role includes those of a lower rank. Accounts store the rank, so don't renumber them.
pub table Role | rank: Int {
  applicant    | 0
  volunteer    | 1
  editor       | 2
  chair        | 3
}

// A handler takes one of these first, to name the lowest role that may call it.
pub type Editor = verbs.HasRole<Text, 2>
