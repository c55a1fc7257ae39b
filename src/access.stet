// Who may do what. A handler's first parameter says who may call it.
import server/http
import server/verbs

// A role includes those below it, and a coder's is 0.
pub const analyst_role = 1
pub const supervisor_role = 2

pub type Analyst = verbs.HasRole<Text, analyst_role>
pub type Supervisor = http.Staff<Text>
