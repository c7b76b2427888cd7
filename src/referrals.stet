// The specialist's queue of described documents. It doesn't say whose they are, since a verdict
// should depend only on the document.
import calls { Seen }
import fields
import text_search
import extra/data_table { Query, ServerPage }
import server/backend { Tx, User }
import server/private_rows { Private }
import ../share/papers { Kind }
import ../share/unlisted { Verdict }
import ./access
import ./account
import ./descriptions { Described }
import ./notices
import ./rulebook
import ./state { Description, State }

pub type Pile = waiting | asked | ruled

pub type Reply = Text
  where not it.is_blank() and it.char_count() <= 500, "Write up to 500 characters for the customer."

pub data Referral { customer_id: Text, described: Described, ruled_by: Text? }

pub data ReferralRow {
  customer_id: Text,
  number: Int,
  title: Text,
  details: Text,
  written_at: Moment,
}

pub ReferralRow is fields.Fields

// `counts` has the size of each pile, in the order of `Pile.all`.
pub data Referrals { page: ServerPage<ReferralRow>, counts: List<Int> }

table pile_of(verdict: Verdict) -> Pile {
  :waiting or :answered(_)      => :waiting
  :unclear(_)                   => :asked
  :counts_as(_) or :declined(_) => :ruled
}

// Whoever has waited longest comes first, unless the query says otherwise.
export query list(user: User, db: State, pile: Pile, query: Query) -> Referrals {
  access.permit(user, :rule)
  words = query.search_words()
  var rows = List<ReferralRow>(), counts = Pile.all.map(_ => 0)
  for stored in db.descriptions.all() {
    (customer_id, number) = stored.key()
    Description { wording, written_at, verdict, .. } =
      access.referred(user, customer_id, stored.value())
    counts[Int(pile_of(verdict))] += 1
    if pile_of(verdict) != pile { continue }
    if words.all(word => text_search.contains("{wording.title} {wording.details}", word)) {
      rows.push(ReferralRow {
        customer_id,
        number,
        title: wording.title,
        details: wording.details,
        written_at,
      })
    }
  }

  rows.sort_by(row => row.written_at)
  if query.order("written_at").is_descending { rows.reverse() }
  Referrals { page: query.page_of(rows), counts }
}

export query one(user: User, db: State, customer_id: Text, number: Int) -> Referral {
  shown(db, customer_id, number, description(db, user, customer_id, number))
}

export mutation recognize(user: User, edit db: State, seen: Seen<Referral>, kind_id: Text) {
  access.permit(user, :rule)
  _ = rulebook.kind_of(db, kind_id)
  decide(edit db, user, seen, :counts_as(kind_id))
}

export mutation recognize_as_new(
  user: User,
  edit db: State,
  edit tx: Tx,
  seen: Seen<Referral>,
  kind: Kind,
) {
  access.permit(user, :rule)
  kind_id = rulebook.add_kind(edit db, edit tx, kind)
  decide(edit db, user, seen, :counts_as(kind_id))
}

export mutation ask(
  user: User,
  edit db: State,
  edit tx: Tx,
  seen: Seen<Referral>,
  question: Reply,
) {
  decide(edit db, user, seen, :unclear(question))
  notices.queue(edit tx, seen.value.customer_id, :question)
}

export mutation decline(user: User, edit db: State, seen: Seen<Referral>, reason: Reply) {
  decide(edit db, user, seen, :declined(reason))
}

fn decide(edit db: State, user: User, seen: Seen<Referral>, verdict: Verdict) {
  (customer_id, number) = (seen.value.customer_id, seen.value.described.number)
  saved = description(db, user, customer_id, number)
  seen.check_unchanged(shown(db, customer_id, number, saved))
  decided = Description { ..saved, verdict, specialist_id: user.id }
  db.descriptions.put((customer_id, number), Private(customer_id, decided))
}

fn description(db: State, user: User, customer_id: Str, number: Int) -> Description {
  access.permit(user, :rule)
  stored = db.descriptions.get((customer_id, number))
    else fail calls.not_found("The customer has removed that description.")
  access.referred(user, customer_id, stored)
}

fn shown(db: State, customer_id: Str, number: Int, saved: Description) -> Referral {
  Referral {
    customer_id,
    described: descriptions.shown(db, number, saved),
    ruled_by: saved.specialist_id.map(id => account.name_of(db, id)),
  }
}
