// Reads one customer's private rows. That takes a Reader, which only access.stet gives out.
import server/private_rows { Private, Reader }
import server/store
import ../share/account_types { first_type_id }
import ../share/papers { PaperCount }
import ./state { Description, Request, SentList, State }

// All that the bank has on a customer's inquiry. Descriptions go by their numbers.
pub data Folder {
  chosen_id: Text,  // their type of account, whether or not it's on offer
  ticked: Map<Text, PaperCount>,
  descriptions: Map<Int, Description>,
  request: Request?,
  newest_list: SentList?,
}

pub fn open(db: State, reader: Reader) -> Folder {
  // It has this customer's choice and all of their ticks and descriptions, and nobody else's.
  claim result.chosen_id == (db.choices.row(reader.owner)?.read(reader)?.type_id else first_type_id)
  claim result.ticked == (db.ticks.row(reader.owner)?.read(reader)?.counts else Map())
  claim every number: Int {
    result.descriptions.get(number) == db.descriptions.row((reader.owner, number))?.read(reader)
  }

  // privacy.stet needs their order too.
  claim identical(result.descriptions, by_number(own_rows(db.descriptions, reader)))
  claim result.request == db.requests.row(reader.owner)
  claim result.newest_list
    == db.lists.row((reader.owner, db.lists.count_in(:under(reader.owner))))?.read(reader)

  id = reader.owner
  Folder {
    chosen_id: db.choices.get(id).map(row => inside(row, reader).type_id) else first_type_id,
    ticked: db.ticks.get(id).map(row => inside(row, reader).counts) else Map(),
    descriptions: by_number(own_rows(db.descriptions, reader)),
    request: db.requests.get(id),
    newest_list: db.lists.get((id, db.lists.count_under(id))).map(row => inside(row, reader)),
  }
}

// A table of descriptions or lists, by customer and number.
pub type Numbered<T: Copy + Owned> = store.Table<(Text, Int), Private<T>>

// One customer's rows with their numbers, lowest first.
pub fn own_rows<T: Copy + Owned>(rows: Numbered<T>, reader: Reader) -> List<(Int, T)> {
  claim result.size == rows.count_in(:under(reader.owner))
  claim every i in 1..result.size { result[i - 1].0 < result[i].0 }
  claim every (number, value) in result {
    rows.row((reader.owner, number))?.read(reader) is some(saved) and identical(saved, value)
  }

  claim every number: Int {
    if rows.row((reader.owner, number)) is not none {
      any row in result { row.0 == number }
    }
  }

  rows.keys_in(:under(reader.owner)).map(key => {
    (key.1, inside(rows.get(key) else panic("it has just been listed"), reader))
  })
}

fn by_number(rows: [(Int, Description)]) -> Map<Int, Description> { Map.of(rows, row => row) }

pub fn inside<T: Copy + Owned>(row: Private<T>, reader: Reader) -> T {
  row.read(reader) else panic("a row's key begins with its owner")
}

pub fn Folder.is_empty(self) -> Bool { @ticked.is_empty() and @descriptions.is_empty() }
