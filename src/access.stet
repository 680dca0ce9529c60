// Who may do what. Everyone who is signed in works for the same maker, and may read everything
// but the list of people.
import json { Json }

// A person can have several roles, or none.
pub type Role = regulatory | engineer | reviewer
pub Role is Json

// The server library's role for those who manage accounts. It gives none of the roles above.
pub const admin_rank = 1
