// The kinds of document that the bank knows, and what it accepts each one as.
import server/backend { User }
import ../share/papers { Kind }
import ./access
import ./state { State }

pub data Entry { key id: Text, kind: Kind }

export query entries(user: User, db: State) -> List<Entry> {
  access.permit(user, :read_rulebook)
  db.rulings.all().map(row => Entry { id: row.key(), kind: row.value().kind })
}
