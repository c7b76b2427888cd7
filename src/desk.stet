// The clerks' desk, which has the inquiries whose customers have asked for a list.
import fields
import text_search
import extra/data_table { Query, ServerPage }
import extra/text_order
import server/backend { User }
import ../share/papers { Accepted }
import ./access
import ./account
import ./advising { Kinds }
import ./descriptions { Described }
import ./folders
import ./lists { Letter, Proposal }
import ./rulebook { Entry }
import ./standing { Tray }
import ./state { State }

pub data DeskRow { key customer_id: Text, name: Text, covered: Accepted, asked_at: Moment }

pub DeskRow is fields.Fields

// `counts` has the size of each tray, in the order of `Tray.all`.
pub data Desk { page: ServerPage<DeskRow>, counts: List<Int> }

pub data Inquiry {
  name: Text,
  asked_at: Moment,
  tray: Tray,
  held: List<Entry>,
  descriptions: List<Described>,
  proposal: Proposal,
  is_held_back: Bool,
  letters: List<Letter>,
}

// Whoever asked first comes first, unless the query says otherwise.
export query list(user: User, db: State, tray: Tray, query: Query) -> Desk {
  access.permit(user, :work_desk)
  (kinds, words) = (db.kinds(), query.search_words())
  var rows = List<DeskRow>(), counts = Tray.all.map(_ => 0)
  for customer_id in db.requests.all().keys() {
    (its_tray, row) = summarize(db, user, customer_id, kinds)
    counts[Int(its_tray)] += 1
    if its_tray == tray and words.all(word => text_search.contains(row.name, word)) {
      rows.push(row)
    }
  }

  order = query.order("asked_at")
  if order.field == "name" {
    text_order.sort_by(edit rows, row => row.name)
  } else {
    rows.sort_by(row => row.asked_at)
  }

  if order.is_descending { rows.reverse() }
  Desk { page: query.page_of(rows), counts }
}

fn summarize(db: State, user: User, customer_id: Str, kinds: Kinds) -> (Tray, DeskRow) {
  inquiry = look_at(db, user, customer_id, kinds)
  advice = inquiry.proposal.advice
  covered = Accepted {
    identity: advice.covers(:identity),
    address: advice.covers(:address),
    income: advice.covers(:income),
  }

  (inquiry.tray, DeskRow { customer_id, name: inquiry.name, covered, asked_at: inquiry.asked_at })
}

export query one(user: User, db: State, customer_id: Text) -> Inquiry {
  look_at(db, user, customer_id, db.kinds())
}

fn look_at(db: State, user: User, customer_id: Str, kinds: Kinds) -> Inquiry {
  reader = access.desk_reader(db, user, customer_id)
  (folder, letters) = (folders.open(db, reader), lists.letters(db, reader))
  request = db.requests.get(customer_id) else panic("desk_reader has found it")
  advice = folder.advice(kinds)
  is_held_back = standing.is_held_back(advice, folder.awaits_verdict())
  Inquiry {
    name: account.name_of(db, customer_id),
    asked_at: request.asked_at,
    tray: standing.tray(request.stage, is_held_back),
    held: folder.held(kinds).map((id, kind) => Entry { id, kind }),
    descriptions: descriptions.all_shown(db, folder),
    proposal: Proposal { customer_id, advice, sent_count: letters.size },
    is_held_back,
    letters,
  }
}
