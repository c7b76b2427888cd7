// Proves that no query tells a customer or a specialist what they mustn't know, even by a count, an
// order or a refusal. Nothing calls this code. Each proof takes two States that agree only on what
// that person may know, and claims that a query has the same outcome in both.
import calls { CallError }
import error
import extra/data_table { Query }
import server/backend { User }
import server/private_rows { Reader }
import ../share/actions { Action }
import ./access
import ./account { Me }
import ./desk { Desk, Inquiry }
import ./folders { Numbered }
import ./inquiry { OwnInquiry }
import ./lists { OwnLetters }
import ./offers { TypeEntry, TypePage }
import ./referrals { Pile, Referral, Referrals }
import ./roles
import ./rulebook { Entry, EntryPage }
import ./standing { Tray }
import ./state { State }

// Every query that takes the State, with its arguments. Add a case for each new one.
pub type Question =
  | me
  | own_inquiry
  | own_lists
  | desk(tray: Tray, query: Query)
  | desk_inquiry(customer_id: Text)
  | referrals(pile: Pile, query: Query)
  | referral(customer_id: Text, number: Int)
  | rulebook
  | kind(id: Text)
  | types
  | account_type(id: Text)

type Outcome =
  | me(Me)
  | own_inquiry(OwnInquiry)
  | own_lists(OwnLetters)
  | desk(Desk)
  | desk_inquiry(Inquiry)
  | referrals(Referrals)
  | referral(Referral)
  | rulebook(List<Entry>)
  | kind(EntryPage)
  | types(List<TypeEntry>)
  | account_type(TypePage)
  | refused(CallError)
  | failed(error.Error)

table action_for(question: Question) -> Action? {
  :me                                 => none
  :own_inquiry or :own_lists          => :inquire
  :desk(_, _) or :desk_inquiry(_)     => :work_desk
  :referrals(_, _) or :referral(_, _) => :rule
  :rulebook or :kind(_)               => :read_rulebook
  :types or :account_type(_)          => :read_rulebook
}

spec fn refusal(user: User, action: Action) -> CallError? {
  access.permit(user, action) catch e { return some(e) }
  none
}

fn ask(user: User, db: State, question: Question) -> Outcome {
  // Someone in the wrong role is turned away before any row is looked at.
  claim if action_for(question) is some(action) and refusal(user, action) is some(e) {
    identical(result, Outcome.refused(e))
  }

  match question {
    :me => Outcome.me(account.me(user, db))
    :own_inquiry => :own_inquiry(inquiry.mine(user, db))
    :own_lists => :own_lists(lists.mine(user, db))
    :desk(tray, query) => :desk(desk.list(user, db, tray, query))
    :desk_inquiry(customer_id) => :desk_inquiry(desk.one(user, db, customer_id))
    :referrals(pile, query) => :referrals(referrals.list(user, db, pile, query))
    :referral(customer_id, number) => :referral(referrals.one(user, db, customer_id, number))
    :rulebook => :rulebook(rulebook.entries(user, db))
    :kind(id) => :kind(rulebook.entry(user, db, id))
    :types => :types(offers.entries(user, db))
    :account_type(id) => :account_type(offers.entry(user, db, id))
  } catch refusal {
    match refusal {
      CallError(e) => :refused(e)
      error.Error(e) => :failed(e)
    }
  }
}

// ## Specialists

// Nothing that they're sent depends on a customer's name, choice, ticks, request or lists.
pub fn specialist_learns_nothing_else(
  user: User,
  question: Question,
  a: State,
  b: State,
) -> ProofOnly<Bool> fails nothing {
  proved require roles.with_rank(user.role) is :specialist
  proved require identical(a.rulings, b.rulings) and identical(a.history, b.history)
  proved require identical(a.type_rulings, b.type_rulings)
    and identical(a.type_history, b.type_history)
  proved require identical(a.descriptions, b.descriptions)
  proved require every id: Text {
    if id == user.id or has_ruled(a, id) { a.names.row(id) == b.names.row(id) }
  }

  claim result

  (in_a, in_b) = (ask(user, a, question), ask(user, b, question))

  // Taking the queries one at a time keeps the search short.
  prove if question is :me { identical(in_a, in_b) }
  prove if question is :rulebook { identical(in_a, in_b) }
  prove if question is :referral(_, _) { identical(in_a, in_b) }
  prove if question is :kind(_) { identical(in_a, in_b) }
  prove if question is :types { identical(in_a, in_b) }
  prove if question is :account_type(_) { identical(in_a, in_b) }
  prove if question is :referrals(_, _) { identical(in_a, in_b) }
  proof_only(identical(in_a, in_b))
}

// A ruling or a verdict is shown with the name of whoever gave it.
spec fn has_ruled(db: State, id: Text) -> Bool {
  (any key: (Text, Int) { db.history.row(key)?.specialist_id == id })
    or (any key: (Text, Int) { db.type_history.row(key)?.specialist_id == id })
    or any key: (Text, Int) {
      any reader: Reader { db.descriptions.row(key)?.read(reader)?.specialist_id == id }
    }
}

// ## Customers

// Nothing that they're sent depends on another customer's name, choice, ticks, descriptions,
// request or lists.
pub fn customer_learns_nothing_else(
  user: User,
  question: Question,
  a: State,
  b: State,
) -> ProofOnly<Bool> fails nothing {
  proved require roles.with_rank(user.role) is :customer
  proved require identical(a.rulings, b.rulings) and identical(a.type_rulings, b.type_rulings)
  proved require identical(a.choices.row(user.id), b.choices.row(user.id))
  proved require identical(a.ticks.row(user.id), b.ticks.row(user.id))
  proved require identical(a.requests.row(user.id), b.requests.row(user.id))
  proved require agree_for(user.id, a.descriptions, b.descriptions)
    and agree_for(user.id, a.lists, b.lists)
  proved require every id: Text {
    if id == user.id or has_written_to(a, id, user.id) { a.names.row(id) == b.names.row(id) }
  }

  claim result

  reader = access.own_reader(user) catch _ { return proof_only(false) }
  compare_rows(a.descriptions, b.descriptions, reader)
  compare_rows(a.lists, b.lists, reader)
  (folder_a, folder_b) = (folders.open(a, reader), folders.open(b, reader))
  prove identical(folder_a, folder_b)
  sent = folders.own_rows(a.lists, reader).reversed()
  prove every (_, list) in sent { has_written_to(a, list.clerk_id, user.id) }
  prove every (_, list) in sent {
    account.name_of(a, list.clerk_id) == account.name_of(b, list.clerk_id)
  }

  (letters_a, letters_b) = (lists.letters(a, reader), lists.letters(b, reader))
  prove identical(letters_a, letters_b)

  (in_a, in_b) = (ask(user, a, question), ask(user, b, question))
  prove if question is :me { identical(in_a, in_b) }
  prove if question is :own_inquiry { identical(in_a, in_b) }
  prove if question is :own_lists { identical(in_a, in_b) }
  proof_only(identical(in_a, in_b))
}

// A list is shown with the name of the clerk who sent it.
spec fn has_written_to(db: State, id: Text, customer_id: Text) -> Bool {
  any number: Int {
    any reader: Reader {
      db.lists.row((customer_id, number))?.read(reader)?.clerk_id == id
    }
  }
}

spec fn agree_for<T: Copy + Owned>(customer_id: Text, a: Numbered<T>, b: Numbered<T>) -> Bool {
  every number: Int {
    identical(a.row((customer_id, number)), b.row((customer_id, number)))
  }
}

// A lemma: other people's rows make no difference to a walk over one customer's.
fn compare_rows<T: Copy + Owned>(a: Numbered<T>, b: Numbered<T>, reader: Reader) {
  proved require agree_for(reader.owner, a, b)
  claim identical(folders.own_rows(a, reader), folders.own_rows(b, reader))
  claim a.count_in(:under(reader.owner)) == b.count_in(:under(reader.owner))

  (in_a, in_b) = (folders.own_rows(a, reader), folders.own_rows(b, reader))
  proof same_members_sorted(in_a, in_b, (x, y) => x.0 < y.0)
}
