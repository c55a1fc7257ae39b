// Who may do what. A handler's first parameter is one of these.
import server/http

pub const supervisor_role = 2

pub type Supervisor = http.Staff<Text>
