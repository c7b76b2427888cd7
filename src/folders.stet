// Reads one customer's private rows. Each function takes a Reader, which only access.stet gives
// out.
import server/private_rows { Private, Reader }
import ../share/advice { Advice }
import ./advising { Kinds }
import ./state { Description, State }

// What a customer has told the bank about their documents. Descriptions go by their numbers.
pub data Folder { ticked: List<Text>, descriptions: Map<Int, Description> }

pub fn open(db: State, reader: Reader) -> Folder {
  described = db.descriptions.all().under(reader.owner).to_list()
  Folder {
    ticked: db.ticks.get(reader.owner).map(row => inside(row, reader).kind_ids) else [],
    descriptions: Map.of(described, ((key, row)) => (key.1, inside(row, reader))),
  }
}

pub fn inside<T: Copy + Owned>(row: Private<T>, reader: Reader) -> T {
  row.read(reader) else panic("a row's key begins with its owner")
}

pub fn Folder.is_empty(self) -> Bool { @ticked.is_empty() and @descriptions.is_empty() }

// Whether a described document might still fill a gap.
pub fn Folder.awaits_verdict(self) -> Bool {
  @descriptions.any((_, description) => not description.verdict.is_settled())
}

// A kind is here once, however often it's ticked or described, since that may all be one document.
pub fn Folder.held(self, kinds: Kinds) -> Kinds {
  var ids = Set.of(@ticked), held = copy kinds
  for _, description in @descriptions {
    if description.verdict is :counts_as(id) { ids.add(id) }
  }

  held.retain((id, _) => ids.has(id))
  held
}

pub fn Folder.advice(self, kinds: Kinds) -> Advice {
  var listed = copy kinds
  listed.retain((_, kind) => kind.is_listed)
  advising.advise(@held(kinds), listed)
}
