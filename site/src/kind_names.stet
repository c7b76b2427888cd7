// A type of account has the ids of kinds of document, and people are shown their names.
import ../../src/rulebook { Entry }

pub fn names_of(kind_ids: Set<Text>, kinds: [Entry]) -> Text {
  kinds.filter(entry => kind_ids.has(entry.id)).map(entry => entry.kind.name).join(", ")
}

pub fn name_of(kind_id: Text?, kinds: [Entry]) -> Text? {
  kinds.first_where(entry => entry.id == kind_id)?.kind.name
}
