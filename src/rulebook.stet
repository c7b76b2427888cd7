// The kinds of document that the bank knows, and what it accepts each one as.
import calls { Edit }
import server/backend { Tx, User }
import ../share/papers { Kind }
import ./access
import ./account
import ./common_kinds { basic_account, common_kinds }
import ./offers
import ./state { Ruling, State }

pub data Entry { key id: Text, kind: Kind }
pub data ShownRuling { key revision: Int, kind: Kind, specialist: Text, at: Moment }

// `history` has the newest ruling first.
pub data EntryPage { kind: Kind, history: List<ShownRuling> }

export query entries(user: User, db: State) -> List<Entry> {
  access.permit(user, :read_rulebook)
  db.rulings.all().map(row => Entry { id: row.key(), kind: row.value().kind })
}

export query entry(user: User, db: State, id: Text) -> EntryPage {
  access.permit(user, :read_rulebook)
  history = db.history.all().under(id).reversed().values().map(ruling => ShownRuling {
    revision: ruling.revision,
    kind: ruling.kind,
    specialist: account.name_of(db, ruling.specialist_id),
    at: ruling.at,
  })

  EntryPage { kind: kind_of(db, id), history }
}

export mutation add(user: User, edit db: State, edit tx: Tx, kind: Kind) -> Text {
  access.permit(user, :rule)
  add_kind(edit db, edit tx, kind)
}

// A kind or a type that the rulebook already has keeps its ruling.
export mutation add_common(user: User, edit db: State, edit tx: Tx) {
  access.permit(user, :rule)
  for kind in common_kinds {
    if not is_name_in_use(db, kind.name, none) { _ = add_kind(edit db, edit tx, kind) }
  }

  if not offers.is_name_in_use(db, basic_account.name, none) {
    _ = offers.add_type(edit db, edit tx, basic_account)
  }
}

export mutation change(
  user: User,
  edit db: State,
  edit tx: Tx,
  id: Text,
  kind: Edit<Kind>,
) -> Kind {
  access.permit(user, :rule)
  saved = kind_of(db, id)
  edited = kind.over(saved)
  if edited != saved { record(edit db, tx, id, edited) }
  edited
}

pub fn kind_of(db: State, id: Str) -> Kind {
  db.rulings.get(id)?.kind else fail calls.not_found("That kind of document isn't in the rulebook.")
}

// Returns the new kind's id.
pub fn add_kind(edit db: State, edit tx: Tx, kind: Kind) -> Text {
  id = tx.new_id()
  record(edit db, tx, id, kind)
  id
}

fn record(edit db: State, tx: Tx, id: Str, kind: Kind) {
  saved = db.rulings.get(id)
  if saved?.kind.name != kind.name and is_name_in_use(db, kind.name, saved?.kind.name) {
    fail calls.invalid("The rulebook already has a kind with that name.", field: "name")
  }

  revision = (saved?.revision else 0) + 1
  ruling = Ruling { kind, revision, specialist_id: tx.user_id, at: tx.now }
  db.history.insert((id, revision), ruling)
  db.rulings.put(id, ruling)
}

// Whether a name reads like any kind's, apart from the one that has `own_name`.
fn is_name_in_use(db: State, name: Str, own_name: Text?) -> Bool {
  is_own = own_name is some(own) and state.as_read(own) == state.as_read(name)
  db.rulings.count_by(it => it.name, state.as_read(name)) > if is_own { 1 } else { 0 }
}
