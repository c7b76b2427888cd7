// What the server saves, and the rules that it follows. Rows are held in memory, and each change is
// synced to a log on disk before the reply is sent.
import unicode
import server/members
import server/private_rows { Private }
import server/saved_state
import server/store
import ../share/account_types { AccountType, first_type_id, standard_account }
import ../share/advice { Advice, OtherAccount, OwnName }
import ../share/papers { Kind, PaperCount, Remark }
import ../share/unlisted { Verdict, Wording }
import ./lapses
import ./roles { Role }
import ./rules
import ./standing { Stage }

// A form shows the message that follows each `where`.
pub type UserName = Text
  where not it.is_blank() and it.char_count() <= 100, "Enter a name of up to 100 characters."

// What a specialist has decided about a kind of document. A kind's revisions count from 1.
pub data Ruling { kind: Kind, revision: Int, specialist_id: Text, at: Moment }

// A rule keeps new names apart. A unique index would stop the server from starting on a rulebook in
// which an earlier release saved two that read alike.
pub data RulingIndexes { name: store.Index<Text> }

pub RulingIndexes is store.Indexes<Text, Ruling> {
  fn add_keys(edit self, _id: Text, ruling: Ruling) { @name.add(as_read(ruling.kind.name)) }
}

// The same for a type of account.
pub data TypeRuling { account_type: AccountType, revision: Int, specialist_id: Text, at: Moment }

// What's left of a name without its case, spaces, punctuation and invisible characters.
pub fn as_read(name: Str) -> Text {
  var kept = ""
  for c in unicode.nfkc(name).chars {
    is_symbol = unicode.category(c) is :math_symbol | :currency_symbol | :other_symbol
    if (unicode.is_word_char(c) or is_symbol) and not unicode.is_default_ignorable(c) {
      kept.push_char(c)
    }
  }

  unicode.name_key(kept)
}

// The kinds of document that a customer says they hold, by id, and how many papers of each.
pub data Ticks { counts: Map<Text, PaperCount> }

pub Ticks is store.Row {
  version = 2
  fn upgrade(take old: TicksV1) -> Ticks {
    Ticks { counts: Map.of(old.kind_ids, id => (id, PaperCount(1))) }
  }
}

data TicksV1 { kind_ids: List<Text> }

pub TicksV1 is store.Row

// The type of account that a customer last chose, which may since have gone off offer.
pub data Choice { type_id: Text }

pub data Description {
  wording: Wording,
  written_at: Moment,
  verdict: Verdict = :waiting,
  specialist_id: Text? = none,
}

// A customer's request for a list, which is what lets clerks see their inquiry.
pub data Request { stage: Stage, asked_at: Moment }

pub data SentList {
  advice: Advice,
  own_names: List<OwnName> = [],
  others: List<OtherAccount> = [],
  preferred_id: Text? = none,  // its account's, at the time
  note: Remark,
  clerk_id: Text,
  sent_at: Moment,
}

pub type State {
  pub names: store.Table<Text, UserName> = store.Table(),  // by user id

  // The rulings in force go by kind id. The history has those too, by kind id and revision.
  pub rulings: store.Table<Text, Ruling, store.InMemory, RulingIndexes> = store.Table(),
  pub history: store.Table<(Text, Int), Ruling> = store.Table(),

  // The same for types of account. Read them with `types`, since the first may have no row.
  pub type_rulings: store.Table<Text, TypeRuling> = store.Table(),
  pub type_history: store.Table<(Text, Int), TypeRuling> = store.Table(),

  // Each of these keys is a customer's id, or that and a number. A private row's owner is that
  // customer.
  pub ticks: store.Table<Text, Private<Ticks>> = store.Table(),
  pub choices: store.Table<Text, Private<Choice>> = store.Table(),
  pub descriptions: store.Table<(Text, Int), Private<Description>> = store.Table(),
  pub requests: store.Table<Text, Request> = store.Table(),
  pub lists: store.Table<(Text, Int), Private<SentList>> = store.Table(),
  pub lapse_mails: store.Table<(Text, Int), Moment> = store.Table(),  // when each list's was queued
}

pub State is store.Tables

// The rulings in force, by kind id, in the order that the kinds were added.
pub fn State.kinds(self) -> Map<Text, Kind> {
  claim every id: Text { result.get(id) == @rulings.row(id)?.kind }

  Map.of(@rulings.all().to_list(), ((id, ruling)) => (id, ruling.kind))
}

// The types of account, by id, oldest first.
pub fn State.types(self) -> Map<Text, AccountType> {
  claim every id: Text {
    result.get(id) == match @type_rulings.row(id) {
      some(ruling) => some(ruling.account_type)
      none => if id == first_type_id { some(standard_account) } else { none }
    }
  }

  // If the first has been edited, its row replaces this and keeps its place.
  var types = Map<Text, AccountType>()
  types[first_type_id] = standard_account
  for id, ruling in Map.of(@type_rulings.all().to_list(), row => row) {
    types[id] = ruling.account_type
  }

  types
}

pub const database = saved_state.Database<State>.new()

// Users sign in with an email address that they've shown is theirs. Their session is in a cookie.
pub const store_options: saved_state.Options = saved_state.Options {
  members: members.Options {
    token_transport: :cookie,
    names: :confirmed_emails,
    top_role: Role.admin.rank(),  // so that an admin who leaves can be removed by another
  },
}

pub State is saved_state.Stored {
  keeps_members = true
  keeps_jobs = true
  staff_role = Role.admin.rank()  // Only admins can call an export that takes `Staff`.

  fn add_to_change(before: State, edit after: State, edit tx: saved_state.Tx) {
    lapses.report(before, edit after, edit tx, id => private_rows.read_as(id))
  }

  // This runs after every change, whichever mutation, job or sign-up made it. If a rule is broken,
  // nothing is saved. state.tests breaks each one on purpose.
  fn rules(before: State, after: State, edit tx: saved_state.Tx) {
    // A new table won't compile until it's listed here. Those marked _ have rules in rules.stet.
    State {
      names,
      rulings: _,
      history: _,
      type_rulings: _,
      type_history: _,
      ticks: _,
      choices: _,
      descriptions: _,
      requests: _,
      lists: _,
      lapse_mails,
    } = after

    role = roles.with_rank(tx.role)
    only_own_name = names.all_changes(before.names, (member_id, _, _) => member_id == tx.user_id)
    tx.guard_rule("only an admin can set someone else's name", only_own_name or role is :admin)

    rules.keep_for_kinds(before, after, edit tx, role)
    rules.keep_for_types(before, after, edit tx, role)
    rules.keep_for_inquiries(before, after, edit tx, role, id => private_rows.read_as(id))
    rules.keep_for_lists(before, after, edit tx, role, id => private_rows.read_as(id))

    // Keep a `proved require` here. Without one, the groups' wouldn't be passed on to each change.
    mails_fixed = lapse_mails.all_old_rows(before.lapse_mails, _ => false)
    kept_mails_fixed = tx.keeps_rule("a lapse that was mailed is never forgotten", mails_fixed)
    proved require kept_mails_fixed
  }
}
