// Reads one customer's private rows. Each function takes a Reader, which only access.stet gives
// out.
import server/private_rows { Private, Reader }
import ../share/advice { Advice }
import ./advising { Kinds }
import ./state { State }

// What a customer has told the bank about their documents.
pub data Folder { ticked: List<Text> }

pub fn open(db: State, reader: Reader) -> Folder {
  Folder { ticked: db.ticks.get(reader.owner).map(row => inside(row, reader).kind_ids) else [] }
}

fn inside<T: Copy + Owned>(row: Private<T>, reader: Reader) -> T {
  row.read(reader) else panic("a row's key begins with its owner")
}

pub fn Folder.held(self, kinds: Kinds) -> Kinds {
  var held = copy kinds
  held.retain((id, _) => @ticked.has(id))
  held
}

pub fn Folder.advice(self, kinds: Kinds) -> Advice {
  var listed = copy kinds
  listed.retain((_, kind) => kind.is_listed)
  advising.advise(@held(kinds), listed)
}
