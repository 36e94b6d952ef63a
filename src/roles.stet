// Who may do what. Each role includes those before it, and everyone joins as a reader.
import json { Json }
import server/http
import server/verbs

// `rank` is what a member's account stores, so a role has to keep its number.
pub table Role | rank: Int {
  reader       | 0
  assistant    | 1
  curator      | 2
  admin        | 3
}

pub Role is Json

// A handler that takes one of these runs only for someone who has that role, or a higher one.
pub type Assistant = verbs.HasRole<Text, 1>
pub type Curator = verbs.HasRole<Text, 2>
pub type Admin = http.Staff<Text>

pub fn Role.of_rank(rank: Int) -> Role {
  Role.all.first_where(role => role.rank == rank) else panic("only a Role's rank is ever stored")
}
