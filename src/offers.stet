// The rulebook's types of account.
import calls { Edit }
import server/backend { Tx, User }
import ../share/account_types { AccountType, first_type_id }
import ./access
import ./account
import ./state { State, TypeRuling }

pub data TypeEntry { key id: Text, account_type: AccountType }

pub data ShownTypeRuling {
  key revision: Int,
  account_type: AccountType,
  specialist: Text,
  at: Moment,
}

// `history` has the newest change first. Nobody made the first type, so that starts with none.
pub data TypePage { account_type: AccountType, history: List<ShownTypeRuling> }

export query entries(user: User, db: State) -> List<TypeEntry> {
  access.permit(user, :read_rulebook)
  db.types().map((id, account_type) => TypeEntry { id, account_type })
}

export query entry(user: User, db: State, id: Text) -> TypePage {
  access.permit(user, :read_rulebook)
  history = db.type_history.all().under(id).reversed().values().map(ruling => ShownTypeRuling {
    revision: ruling.revision,
    account_type: ruling.account_type,
    specialist: account.name_of(db, ruling.specialist_id),
    at: ruling.at,
  })

  TypePage { account_type: type_of(db, id), history }
}

export mutation add(user: User, edit db: State, edit tx: Tx, account_type: AccountType) -> Text {
  access.permit(user, :rule)
  add_type(edit db, edit tx, account_type)
}

export mutation change(
  user: User,
  edit db: State,
  edit tx: Tx,
  id: Text,
  account_type: Edit<AccountType>,
) -> AccountType {
  access.permit(user, :rule)
  saved = type_of(db, id)
  edited = account_type.over(saved)
  if edited != saved { record(edit db, tx, id, edited) }
  edited
}

fn type_of(db: State, id: Str) -> AccountType {
  db.types().get(id) else fail calls.not_found("That type of account isn't in the rulebook.")
}

// Returns the new type's id.
pub fn add_type(edit db: State, edit tx: Tx, account_type: AccountType) -> Text {
  id = tx.new_id()
  record(edit db, tx, id, account_type)
  id
}

fn record(edit db: State, tx: Tx, id: Str, account_type: AccountType) {
  if is_name_in_use(db, account_type.name, id) {
    fail calls.invalid("The rulebook already has a type of account with that name.", field: "name")
  }

  if id == first_type_id and not account_type.is_on_offer {
    fail calls.invalid("The first type of account is always on offer.")
  }

  if not account_type.not_taken.all(kind_id => db.rulings.has(kind_id)) {
    fail calls.invalid("That kind of document isn't in the rulebook.")
  }

  // A preference that it already has is kept, whatever has happened to that kind's ruling.
  saved = db.type_rulings.get(id)
  if account_type.preferred_id is some(kind_id) and saved?.account_type.preferred_id != kind_id {
    check_preferable(db, kind_id)
  }

  revision = (saved?.revision else 0) + 1
  ruling = TypeRuling { account_type, revision, specialist_id: tx.user_id, at: tx.now }
  db.type_history.insert((id, revision), ruling)
  db.type_rulings.put(id, ruling)
}

fn check_preferable(db: State, kind_id: Str) {
  ruling =
    db.rulings.get(kind_id) else fail calls.invalid("That kind of document isn't in the rulebook.")
  if not ruling.kind.accepted.identity {
    fail calls.invalid("That kind of document isn't accepted as identity.")
  }
}

// Whether a name reads like any type's, apart from the one that has `own_id`.
pub fn is_name_in_use(db: State, name: Str, own_id: Text?) -> Bool {
  db.types().any((id, other) => id != own_id and state.as_read(other.name) == state.as_read(name))
}
