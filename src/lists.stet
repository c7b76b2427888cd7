// The lists of what to bring, which clerks send and customers keep.
import calls { Seen }
import server/backend { Tx, User }
import server/private_rows { Private, Reader }
import ../share/advice { Advice, OtherAccount, OwnName }
import ../share/papers { Remark }
import ./access
import ./account
import ./answering { TodaysAnswer }
import ./folders
import ./notices
import ./standing
import ./state { SentList, State }

// A list as it was sent. A customer's lists are numbered from 1.
pub data Letter {
  key number: Int,
  customer: Text,
  clerk: Text,
  sent_at: Moment,
  advice: Advice,
  own_names: List<OwnName>,
  others: List<OtherAccount>,
  note: Text,
}

// What a clerk is about to send. It has the count of earlier lists so that two clerks can't both
// send the same one.
pub data Proposal {
  customer_id: Text,
  advice: Advice,
  own_names: List<OwnName>,
  others: List<OtherAccount>,
  sent_count: Int,
}

pub fn Proposal.new(db: State, customer_id: Str, today: TodaysAnswer) -> Proposal {
  Proposal {
    customer_id,
    advice: today.advice,
    own_names: today.own_names,
    others: today.others,
    sent_count: db.lists.count_under(customer_id),
  }
}

// `is_out_of_date` is about the newest letter.
pub data OwnLetters { letters: List<Letter>, is_out_of_date: Bool, is_closed: Bool }

export query mine(user: User, db: State) -> OwnLetters {
  reader = access.own_reader(user)
  today = standing.assess(folders.open(db, reader), db.kinds(), db.types())
  OwnLetters {
    letters: letters(db, reader),
    is_out_of_date: today.is_out_of_date,
    is_closed: today.tray == :closed,
  }
}

// The newest comes first.
pub fn letters(db: State, reader: Reader) -> List<Letter> {
  // Every list that was sent can be read, just as it was saved, whatever the rulebook says today.
  claim every number: Int {
    if db.lists.row((reader.owner, number))?.read(reader) is some(sent) {
      any letter in result {
        letter.number == number
          and letter.advice == sent.advice
          and letter.own_names == sent.own_names
          and letter.others == sent.others
          and letter.note == sent.note
      }
    }
  }

  folders.own_rows(db.lists, reader).reversed().map(((number, sent)) => {
    SentList { advice, own_names, others, note, clerk_id, sent_at, .. } = sent
    (customer, clerk) = (account.name_of(db, reader.owner), account.name_of(db, clerk_id))
    Letter { number, customer, clerk, sent_at, advice, own_names, others, note }
  })
}

// The advice that's saved is worked out here. The browser's copy is only compared with it.
export mutation send(user: User, edit db: State, edit tx: Tx, seen: Seen<Proposal>, note: Remark) {
  customer_id = seen.value.customer_id
  folder = folders.open(db, access.desk_reader(db, user, customer_id))
  if folder.request?.stage == :closed {
    fail calls.invalid("This inquiry has been closed, so nothing was sent.")
  }

  today = answering.answer(folder, db.kinds(), db.types())
  proposal = Proposal(db, customer_id, today)
  seen.check_unchanged(proposal)
  if today.is_held_back {
    fail calls.invalid(
      "A document that the customer described might fill a gap. Wait for its ruling."
    )
  }

  list = SentList {
    advice: today.advice,
    own_names: today.own_names,
    others: today.others,
    preferred_id: today.account.preferred_id,
    note,
    clerk_id: user.id,
    sent_at: tx.now,
  }

  db.lists.insert((customer_id, proposal.sent_count + 1), Private(customer_id, list))
  _ = db.requests.update(customer_id, request => request.stage = :answered)
  notices.queue(edit tx, customer_id, :list)
}
