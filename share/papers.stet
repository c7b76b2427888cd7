// The proofs that an account needs, and the kinds of document that can give them.
import fields

pub table Proof | label: Str | question: Str {
  identity      | "Identity" | "Who you are"
  address       | "Address"  | "Where you live"
  income        | "Income"   | "What you live on"
}

// The proofs that the bank accepts a kind of document as.
pub data Accepted { identity: Bool = false, address: Bool = false, income: Bool = false }

pub Accepted is fields.Fields

pub fn Accepted.has(self, proof: Proof) -> Bool {
  match proof {
    :identity => @identity
    :address => @address
    :income => @income
  }
}

pub fn Accepted.proofs(self) -> List<Proof> { Proof.all.filter(proof => @has(proof)) }

// The checklist's headings.
pub table Group | label: Str {
  personal      | "Passports and ID cards"
  home          | "Home and bills"
  money         | "Work and money"
  other         | "Other papers"
}

// The name of a kind of document or a type of account. A form shows the message that follows each
// `where`.
pub type RulebookName = Text
  where not it.is_blank() and it.char_count() <= 80, "Enter a name of up to 80 characters."

pub type Remark = Text where it.char_count() <= 500, "Keep this to 500 characters."

// How many separate papers of one kind a customer says that they hold.
pub type PaperCount = Int where 1 <= it <= 3, "Choose one, two or three."

// A kind of document, and the specialist's ruling on it.
pub data Kind {
  name: RulebookName,
  group: Group = :other,
  accepted: Accepted = Accepted {},
  condition: Remark = "",     // such as how recent it has to be
  is_listed: Bool = true,     // whether it's on the checklist
  counts_each: Bool = false,  // whether separate papers of it can serve as separate proofs
}
