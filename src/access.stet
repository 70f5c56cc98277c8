// Who may do what. A handler's first parameter is one of these callers.
import server/http
import server/verbs

pub const billing_role = 1
pub const operator_role = 2

// An operator manages meters, keys and staff, and may also read all that billing staff can.
pub type Operator = verbs.HasRole<Text, operator_role>

// Billing staff or an operator, who may read every customer's usage.
pub type Reader = http.Staff<Text>
