// Who may do what. Each role may also do all that the ones before it may.
import server/verbs

const officer_rank = 1
const clerk_rank = 2

// - board: the screen in the chamber, which only shows the board.
// - officer: the Speaker and the journal clerk, who also see the Speaker's page and the record.
// - clerk: keeps and calls the roll, enters the quorum's figures, and opens and adjourns sittings.
// - admin: manages accounts and doors.
//
// Accounts store the rank, so a role has to keep the one that it has.
pub table Role | rank: Int {
  board        | 0
  officer      | officer_rank
  clerk        | clerk_rank
  admin        | 3
}

pub fn role_with_rank(rank: Int) -> Role {
  Role.all.first_where(role => role.rank == rank) else panic("accounts only get a Role's rank")
}

pub fn is_clerk(rank: Int) -> Bool { rank >= clerk_rank }

// A handler's first parameter. The admin's routes take `http.Staff`, and the board's `SignedIn`.
pub type Officer = verbs.HasRole<Text, officer_rank>
pub type Clerk = verbs.HasRole<Text, clerk_rank>
