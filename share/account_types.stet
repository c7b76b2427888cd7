// The types of account that the bank has, and what each asks of a customer's papers.
import ./papers { Accepted, Kind, RulebookName, Remark }

// The proofs that an account needs.
pub type Needs = Accepted where it.identity, "Every account needs proof of identity."

pub data AccountType {
  name: RulebookName,
  description: Remark = "",
  needs: Needs = Accepted { identity: true },
  not_taken: Set<Text> = Set(),  // the ids of the kinds of document that it doesn't take
  is_on_offer: Bool = true,
  preferred_id: Text? = none,  // the kind of document that it prefers as identity
}

// The proofs that a paper of this kind could serve as in opening this account.
pub fn AccountType.uses_for(self, kind_id: Str, kind: Kind) -> Accepted {
  if @not_taken.has(kind_id) { return Accepted {} }
  Accepted {
    identity: kind.accepted.identity and @needs.identity,
    address: kind.accepted.address and @needs.address,
    income: kind.accepted.income and @needs.income,
  }
}

pub const first_type_id = "first"

// The first type as it starts. It's only saved once it's edited, so old data has it too.
pub const standard_account = AccountType {
  name: "Standard account",
  description: "Our full account for everyday banking.",
  needs: Accepted { identity: true, address: true, income: true },
}
