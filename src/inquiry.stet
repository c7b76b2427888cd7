// A customer's own inquiry. Nothing here takes a customer's id, so it can't reach anyone else's.
import calls
import server/backend { Now, User }
import server/private_rows { Private }
import ../share/account_types { AccountType }
import ../share/advice { Advice, OtherAccount, OwnName }
import ../share/papers { Kind, PaperCount }
import ./access
import ./answering { TodaysAnswer }
import ./descriptions { Described }
import ./folders
import ./offers { TypeEntry }
import ./standing { Assessment, Tray }
import ./state { Choice, Request, State, Ticks }

pub data ChecklistItem { key id: Text, kind: Kind, is_ticked: Bool, count: PaperCount }

pub data OwnInquiry {
  offers: List<TypeEntry>,
  withdrawn: Text?,           // the name of their choice, while that's off offer
  account_type: AccountType,  // the one that they're answered for
  checklist: List<ChecklistItem>,
  descriptions: List<Described>,
  advice: Advice,
  own_names: List<OwnName>,
  others: List<OtherAccount>,
  is_held_back: Bool,
  is_out_of_date: Bool,
  has_begun: Bool,
  tray: Tray?,  // none until they ask for a list
}

export query mine(user: User, db: State) -> OwnInquiry {
  folder = folders.open(db, access.own_reader(user))
  (kinds, types) = (db.kinds(), db.types())

  // A kind that has been taken off the checklist stays there for those who had ticked it.
  var checklist = kinds.map((id, kind) => ChecklistItem {
    id,
    kind,
    is_ticked: folder.ticked.has(id),
    count: folder.ticked.get(id) else 1,
  })

  checklist.retain(item => item.kind.is_listed or item.is_ticked)
  Assessment { answer, is_out_of_date, tray } = standing.assess(folder, kinds, types)
  TodaysAnswer { account, advice, own_names, others, is_held_back, .. } = take answer
  OwnInquiry {
    offers: types
      .map((id, account_type) => TypeEntry { id, account_type })
      .filter(offer => offer.account_type.is_on_offer),
    withdrawn: if advice.account.type_id == folder.chosen_id {
      none
    } else {
      types[folder.chosen_id].name
    },
    account_type: account,
    checklist,
    descriptions: descriptions.all_shown(db, folder),
    advice,
    own_names,
    others,
    is_held_back,
    is_out_of_date,
    has_begun: not folder.is_empty(),
    tray,
  }
}

export mutation choose(user: User, edit db: State, type_id: Text) {
  access.permit(user, :inquire)
  if db.types().get(type_id)?.is_on_offer != true {
    fail calls.invalid("That account is no longer on offer.")
  }

  db.choices.put(user.id, Private(user.id, Choice { type_id }))
}

export mutation tick(user: User, edit db: State, kind_id: Text, is_ticked: Bool) {
  var counts = folders.open(db, access.own_reader(user)).ticked
  if counts.has(kind_id) == is_ticked { return }

  if not is_ticked {
    counts.retain((id, _) => id != kind_id)
  } else if db.rulings.get(kind_id)?.kind.is_listed == true {
    counts[kind_id] = 1
  } else {
    fail calls.invalid("That document is no longer on the checklist. You can describe it instead.")
  }

  db.ticks.put(user.id, Private(user.id, Ticks { counts }))
}

export mutation set_count(user: User, edit db: State, kind_id: Text, count: PaperCount) {
  var counts = folders.open(db, access.own_reader(user)).ticked
  if not counts.has(kind_id) { fail calls.invalid("Tick that document first.") }
  if db.rulings.get(kind_id)?.kind.counts_each != true {
    fail calls.invalid("That kind of document counts once, however many you hold.")
  }

  counts[kind_id] = count
  db.ticks.put(user.id, Private(user.id, Ticks { counts }))
}

// An inquiry that's open keeps its place in the queue, and gets a new list whenever it needs one.
export mutation ask_for_list(user: User, edit db: State, now: Now) {
  if folders.open(db, access.own_reader(user)).is_empty() {
    fail calls.invalid("Tick or describe at least one document first.")
  }

  if db.requests.get(user.id)?.stage is some(:asked | :answered) { return }
  db.requests.put(user.id, Request { stage: :asked, asked_at: now })
}
