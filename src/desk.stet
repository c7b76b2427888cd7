// The clerks' desk, which has the inquiries whose customers have asked for a list.
import calls { Seen }
import fields
import text_search
import extra/data_table { Query, ServerPage }
import extra/text_order
import server/backend { User }
import ../share/advice { PaperId }
import ../share/papers { Kind, Proof }
import ./access
import ./account
import ./advising { Kinds, Types }
import ./descriptions { Described }
import ./folders { Folder }
import ./lists { Letter, Proposal }
import ./standing { Assessment, Tray }
import ./state { State }

pub data DeskRow {
  key customer_id: Text,
  name: Text,
  account_name: Text,
  proofs: List<Proof>,  // those that their account needs
  gaps: List<Proof>,
  asked_at: Moment,
  is_out_of_date: Bool,
}

pub DeskRow is fields.Fields

// `counts` has how many match the search in each tray, in the order of `Tray.all`, so that a clerk
// can find someone without knowing which they're in.
pub data Desk { page: ServerPage<DeskRow>, counts: List<Int> }

// An inquiry's place at the desk, which is what a clerk goes by in closing it.
pub data Ticket { customer_id: Text, asked_at: Moment, tray: Tray }

fn Ticket.new(customer_id: Str, folder: Folder, today: Assessment) -> Ticket {
  (some(request), some(tray)) =
    (folder.request, today.tray) else panic("a clerk only opens a folder that has a request")
  Ticket { customer_id, asked_at: request.asked_at, tray }
}

pub data HeldPaper { id: PaperId, kind: Kind }

pub data Inquiry {
  name: Text,
  ticket: Ticket,
  held: List<HeldPaper>,
  not_taken: Set<Text>,  // the kinds that their account doesn't take
  descriptions: List<Described>,
  proposal: Proposal,
  is_held_back: Bool,
  is_out_of_date: Bool,
  letters: List<Letter>,
}

// Whoever asked first comes first, unless the query says otherwise.
export query list(user: User, db: State, tray: Tray, query: Query) -> Desk {
  access.permit(user, :work_desk)
  (kinds, types, words) = (db.kinds(), db.types(), query.search_words())
  var rows = List<DeskRow>(), counts = Tray.all.map(_ => 0)
  for customer_id, request in db.requests.all().to_map() {
    name = account.name_of(db, customer_id)
    if not words.all(word => text_search.contains(name, word)) { continue }

    // Closed inquiries pile up for good, so they're only assessed when they're asked for.
    if request.stage is :closed and tray is not :closed {
      counts[Int(Tray.closed)] += 1
      continue
    }

    (its_tray, row) = summarize(db, user, customer_id, kinds, types)
    counts[Int(its_tray)] += 1
    if its_tray == tray { rows.push(row) }
  }

  order = query.order("asked_at")
  if order.field == "name" {
    text_order.sort_by(edit rows, row => row.name)
  } else {
    rows.sort_by(row => row.asked_at)
  }

  if order.is_descending { rows.reverse() }
  Desk { page: query.page_of(rows), counts }
}

fn summarize(
  db: State,
  user: User,
  customer_id: Str,
  kinds: Kinds,
  types: Types,
) -> (Tray, DeskRow) {
  folder = folders.open(db, access.desk_reader(db, user, customer_id))
  today = standing.assess(folder, kinds, types)
  Ticket { tray, asked_at, .. } = Ticket(customer_id, folder, today)
  name = account.name_of(db, customer_id)
  (
    tray,
    DeskRow {
      customer_id,
      name,
      account_name: today.answer.advice.account.name,
      proofs: today.answer.advice.proofs(),
      gaps: today.answer.advice.gaps(),
      asked_at,
      is_out_of_date: today.is_out_of_date,
    },
  )
}

export query one(user: User, db: State, customer_id: Text) -> Inquiry {
  reader = access.desk_reader(db, user, customer_id)
  (folder, types) = (folders.open(db, reader), db.types())
  today = standing.assess(folder, db.kinds(), types)
  Inquiry {
    name: account.name_of(db, customer_id),
    ticket: Ticket(customer_id, folder, today),
    held: today.answer.held.map((id, kind) => HeldPaper { id, kind }),
    not_taken: today.answer.account.not_taken,
    descriptions: descriptions.all_shown(db, folder),
    proposal: Proposal(db, customer_id, today.answer),
    is_held_back: today.answer.is_held_back,
    is_out_of_date: today.is_out_of_date,
    letters: lists.letters(db, reader),
  }
}

// A closed inquiry no longer comes back to the desk when its list goes out of date.
export mutation close(user: User, edit db: State, seen: Seen<Ticket>) {
  customer_id = seen.value.customer_id
  folder = folders.open(db, access.desk_reader(db, user, customer_id))
  seen.check_unchanged(Ticket(customer_id, folder, standing.assess(folder, db.kinds(), db.types())))
  _ = db.requests.update(customer_id, request => request.stage = :closed)
}
