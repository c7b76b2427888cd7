// Who may see and do what. Queries and mutations ask these functions, and don't test the user
// themselves.
import calls
import server/backend { User }
import server/private_rows { Private, Reader }
import ../share/actions { Action }
import ./folders
import ./roles { Role }
import ./state { Description, State }

// The first row that matches wins.
pub table may(role: Role, action: Action) -> Bool {
  :customer   | :inquire                     => true
  _           | :inquire                     => false
  :clerk      | :read_rulebook or :work_desk => true
  :specialist | :read_rulebook or :rule      => true
  :admin      | _                            => true
  _           | _                            => false
}

// Anyone can become a customer, so that role mustn't reach the bank's side of the desk.
claim every action: Action { may(:customer, action) == (action is :inquire) }

// The rules in rules.stet ask the same table as the mutations do, so only these would notice a slip
// in it.
claim every role: Role { may(role, :rule) == (role is :specialist | :admin) }
claim every role: Role { may(role, :work_desk) == (role is :clerk | :admin) }

table refusal(action: Action) -> Str {
  :inquire       => "Only a customer can make an inquiry."
  :read_rulebook => "Only the bank's staff can open the rulebook."
  :rule          => "Only a specialist can rule on documents."
  :work_desk     => "Only a clerk can work on inquiries."
  :manage_people => "Only an admin can manage accounts."
}

pub fn permit(user: User, action: Action) {
  if not may(roles.with_rank(user.role), action) { fail calls.forbidden(refusal(action)) }
}

// The page offers only these, so it needn't test roles itself.
pub fn allowed(user: User) -> List<Action> {
  Action.all.filter(action => may(roles.with_rank(user.role), action))
}

// ## Private rows
// main.stet claims that these are the only ways to look inside one.

pub fn own_reader(user: User) -> Reader {
  claim if succeeds { result.owner == user.id }

  permit(user, :inquire)
  private_rows.read_as(user.id)
}

// Until a customer asks for a list, a clerk can't tell that they have an inquiry.
pub fn desk_reader(db: State, user: User, customer_id: Str) -> Reader {
  claim if succeeds {
    roles.with_rank(user.role) is :clerk | :admin and db.requests.row(result.owner) is not none
  }

  permit(user, :work_desk)
  if not db.requests.has(customer_id) { fail calls.not_found("That inquiry isn't at the desk.") }
  private_rows.read_as(customer_id)
}

// A specialist can read any description, but no other row of a customer's.
pub fn referred(user: User, customer_id: Str, stored: Private<Description>) -> Description {
  claim if succeeds { roles.with_rank(user.role) is :specialist | :admin }

  permit(user, :rule)
  folders.inside(stored, private_rows.read_as(customer_id))
}
