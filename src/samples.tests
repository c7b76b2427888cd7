// Rulebooks, hands and advice, for the tests that need no server.
import ../share/account_types { first_type_id, standard_account }
import ../share/advice { Advice, Answer, PaperId, Remedy }
import ../share/papers { Accepted }
import ./advising { Hand, Kinds }
import ./common_kinds { common_kinds }

pub const every_ruling: List<Accepted> = List.filled_by(8, bits => Accepted {
  identity: bits & 1 != 0,
  address: bits & 2 != 0,
  income: bits & 4 != 0,
})

pub const every_need: List<Accepted> = every_ruling.filter(needs => needs.identity)

// The common kinds, whose ids are their names.
pub fn common_rulebook() -> Kinds { Map.of(common_kinds, kind => (Text(kind.name), kind)) }

// One paper of each of these kinds.
pub fn one_each(kinds: Kinds) -> Hand {
  Map.of(kinds.keys(), kind_id => (PaperId { kind_id }, kinds[kind_id]))
}

// The same, for just the kinds that have these ids.
pub fn only(kinds: Kinds, ids: [Str]) -> Hand {
  var found = copy kinds
  found.retain((id, _) => ids.has(id))
  one_each(found)
}

pub fn standard_advice(held: Hand, rulebook: Kinds) -> Advice {
  advising.advise(held, rulebook, first_type_id, standard_account)
}

pub fn remedies(answer: Answer) -> List<Remedy> {
  if answer is :gap(found) { found } else { [] }
}
