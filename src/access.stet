// Who may do what. A handler's first parameter is one of these callers.
import error
import server/api_keys
import server/auth
import server/http
import server/members
import server/verbs
import ./ledger { Sender }
import ./names { MeterId }

pub const billing_role = 1
pub const operator_role = 2

// An operator manages meters, keys and staff, and may also read all that billing staff can.
pub type Operator = verbs.HasRole<Text, operator_role>

// Billing staff or an operator, who may read every customer's usage.
pub type Reader = http.Staff<Text>

// The same people may correct any meter's records.
pub type Corrector = http.Staff<Text>

// A route with these caller kinds takes a meter's key, and nothing else. No other route takes one.
pub const meter_keys: [auth.Kind] = ["team_key"]

// Returns the meter whose key the caller used. The store checks the key again in each change, so an
// upload that's under way when its key is withdrawn saves nothing.
pub fn sender(all: members.Members, caller: http.SignedIn<Text>) -> Sender {
  team = api_keys.team_of(all, caller) else fail error.new(401, "the key has been withdrawn")
  meter = MeterId.of(team) else panic("a key's team is a meter's id")
  Sender { meter, key_id: caller.id.trim_prefix("key:") }
}
