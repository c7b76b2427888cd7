// What the server saves, and the rules that it follows. Rows are held in memory, and each change is
// synced to a log on disk before the reply is sent.
import unicode
import server/members
import server/private_rows { Private }
import server/saved_state
import server/store
import ../share/account_types { AccountType, first_type_id, standard_account }
import ../share/advice { Advice, OtherAccount, OwnName }
import ../share/papers { Kind, PaperCount, Remark }
import ../share/unlisted { Verdict, Wording }
import ./lapses
import ./roles { Role }
import ./rules
import ./standing { Stage }

// A form shows the message that follows each `where`.
pub type UserName = Text
  where not it.is_blank() and it.char_count() <= 100, "Enter a name of up to 100 characters."

// What a specialist has decided about a kind of document. A kind's revisions count from 1.
pub data Ruling { kind: Kind, revision: Int, specialist_id: Text, at: Moment }

// A rule keeps new names apart. A unique index would stop the server from starting on a rulebook in
// which an earlier release saved two that read alike.
pub data RulingIndexes { name: store.Index<Text> }

pub RulingIndexes is store.Indexes<Text, Ruling> {
  fn add_keys(edit self, _id: Text, ruling: Ruling) { @name.add(as_read(ruling.kind.name)) }
}

// The same for a type of account.
pub data TypeRuling { account_type: AccountType, revision: Int, specialist_id: Text, at: Moment }

// What's left of a name without its case, spaces, punctuation and invisible characters.
pub fn as_read(name: Str) -> Text {
  var kept = ""
  for c in unicode.nfkc(name).chars {
    is_symbol = unicode.category(c) is :math_symbol | :currency_symbol | :other_symbol
    if (unicode.is_word_char(c) or is_symbol) and not unicode.is_default_ignorable(c) {
      kept.push_char(c)
    }
  }

  unicode.name_key(kept)
}

// The kinds of document that a customer says they hold, by id, and how many papers of each.
pub data Ticks { counts: Map<Text, PaperCount> }

pub Ticks is store.Row {
  version = 2
  fn upgrade(take old: TicksV1) -> Ticks {
    Ticks { counts: Map.of(old.kind_ids, id => (id, PaperCount(1))) }
  }
}

data TicksV1 { kind_ids: List<Text> }

pub TicksV1 is store.Row

// The type of account that a customer last chose, which may since have gone off offer.
pub data Choice { type_id: Text }

pub data Description {
  wording: Wording,
  written_at: Moment,
  verdict: Verdict = :waiting,
  specialist_id: Text? = none,
}

// A customer's request for a list, which is what lets clerks see their inquiry.
pub data Request { stage: Stage, asked_at: Moment }

pub data SentList {
  advice: Advice,
  own_names: List<OwnName> = [],
  others: List<OtherAccount> = [],
  preferred_id: Text? = none,  // its account's, at the time
  note: Remark,
  clerk_id: Text,
  sent_at: Moment,
}

pub type State {
  pub names: store.Table<Text, UserName> = store.Table(),  // by user id

  // The rulings in force go by kind id. The history has those too, by kind id and revision.
  pub rulings: store.Table<Text, Ruling, store.InMemory, RulingIndexes> = store.Table(),
  pub history: store.Table<(Text, Int), Ruling> = store.Table(),

  // The same for types of account. Read them with `types`, since the first may have no row.
  pub type_rulings: store.Table<Text, TypeRuling> = store.Table(),
  pub type_history: store.Table<(Text, Int), TypeRuling> = store.Table(),

  // Each of these keys is a customer's id, or that and a number. A private row's owner is that
  // customer.
  pub ticks: store.Table<Text, Private<Ticks>> = store.Table(),
  pub choices: store.Table<Text, Private<Choice>> = store.Table(),
  pub descriptions: store.Table<(Text, Int), Private<Description>> = store.Table(),
  pub requests: store.Table<Text, Request> = store.Table(),
  pub lists: store.Table<(Text, Int), Private<SentList>> = store.Table(),
  pub lapse_mails: store.Table<(Text, Int), Moment> = store.Table(),  // when each list's was queued
}

pub State is store.Tables

// The rulings in force, by kind id, in the order that the kinds were added.
pub fn State.kinds(self) -> Map<Text, Kind> {
  claim every id: Text { result.get(id) == @rulings.row(id)?.kind }

  Map.of(@rulings.all().to_list(), ((id, ruling)) => (id, ruling.kind))
}

// The types of account, by id, oldest first.
pub fn State.types(self) -> Map<Text, AccountType> {
  claim every id: Text {
    result.get(id) == match @type_rulings.row(id) {
      some(ruling) => some(ruling.account_type)
      none => if id == first_type_id { some(standard_account) } else { none }
    }
  }

  // If the first has been edited, its row replaces this and keeps its place.
  var types = Map<Text, AccountType>()
  types[first_type_id] = standard_account
  for id, ruling in Map.of(@type_rulings.all().to_list(), row => row) {
    types[id] = ruling.account_type
  }

  types
}

pub const database = saved_state.Database<State>.new()

// Users sign in with an email address that they've shown is theirs. Their session is in a cookie.
pub const store_options: saved_state.Options = saved_state.Options {
  members: members.Options {
    token_transport: :cookie,
    names: :confirmed_emails,
    top_role: Role.admin.rank(),  // so that an admin who leaves can be removed by another
  },
}

pub State is saved_state.Stored {
  keeps_members = true
  keeps_jobs = true
  staff_role = Role.admin.rank()  // Only admins can call an export that takes `Staff`.

  fn add_to_change(before: State, edit after: State, edit tx: saved_state.Tx) {
    lapses.report(before, edit after, edit tx, id => private_rows.read_as(id))
  }

  // This runs after every change, whichever mutation, job or sign-up made it. If a rule is broken,
  // nothing is saved. state.tests breaks each one on purpose.
  fn rules(before: State, after: State, edit tx: saved_state.Tx) {
    // A new table won't compile until it's listed here. Those marked _ are tested in rules.stet.
    State {
      names,
      history,
      type_history,
      lists,
      lapse_mails,
      rulings: _,
      type_rulings: _,
      ticks: _,
      choices: _,
      descriptions: _,
      requests: _,
    } = after

    (user_id, role) = (copy tx.user_id, roles.with_rank(tx.role))

    only_own_name = names.all_changes(before.names, (member_id, _, _) => member_id == user_id)
    tx.guard_rule("only an admin can set someone else's name", only_own_name or role is :admin)

    by_specialist = rules.are_by_specialist(rules.on_kinds(before), rules.on_kinds(after), role)
    kept_by_specialist =
      tx.keeps_rule("only a specialist says what the bank accepts", by_specialist)
    proved require kept_by_specialist

    history_fixed = history.all_old_rows(before.history, _ => false)
    kept_history_fixed = tx.keeps_rule("the record of rulings is never changed", history_fixed)
    proved require kept_history_fixed

    recorded = rules.are_recorded(rules.on_kinds(before), rules.on_kinds(after), user_id)
    kept_recorded = tx.keeps_rule("each ruling is recorded with who made it", recorded)
    proved require kept_recorded

    names_apart = rules.new_names_are_apart(before, after)
    kept_names_apart = tx.keeps_rule("no two kinds share a name", names_apart)
    proved require kept_names_apart

    types_by_specialist =
      rules.are_by_specialist(rules.on_types(before), rules.on_types(after), role)
    kept_types_by_specialist =
      tx.keeps_rule("only a specialist changes a type of account", types_by_specialist)
    proved require kept_types_by_specialist

    type_history_fixed = type_history.all_old_rows(before.type_history, _ => false)
    kept_type_history_fixed =
      tx.keeps_rule("the record of changes to types is never changed", type_history_fixed)
    proved require kept_type_history_fixed

    types_recorded = rules.are_recorded(rules.on_types(before), rules.on_types(after), user_id)
    kept_types_recorded =
      tx.keeps_rule("each change to a type is recorded with who made it", types_recorded)
    proved require kept_types_recorded

    type_names_apart = rules.type_names_are_apart(before, after)
    kept_type_names_apart = tx.keeps_rule("no two types share a name", type_names_apart)
    proved require kept_type_names_apart

    first_on_offer = rules.first_type_stays_on_offer(before, after)
    kept_first_on_offer = tx.keeps_rule("the first type is always on offer", first_on_offer)
    proved require kept_first_on_offer

    own = rules.ticks_are_own(before, after, user_id)
      and rules.wording_is_own(before, after, user_id, id => private_rows.read_as(id))
    kept_own = tx.keeps_rule("only a customer says which documents they hold", own)
    proved require kept_own

    own_choice = rules.choices_are_own(before, after, user_id)
    kept_own_choice = tx.keeps_rule("only a customer chooses their account", own_choice)
    proved require kept_own_choice

    verdicts =
      rules.verdicts_are_by_specialist(before, after, user_id, role, id => private_rows.read_as(id))
    kept_verdicts = tx.keeps_rule("only a specialist gives a verdict", verdicts)
    proved require kept_verdicts

    known = rules.verdicts_name_known_kinds(before, after, id => private_rows.read_as(id))
    kept_known = tx.keeps_rule("a document only counts as a kind in the rulebook", known)
    proved require kept_known

    in_turn = rules.requests_are_in_turn(before, after, user_id, role)
    kept_in_turn = tx.keeps_rule(
      "only its customer opens an inquiry to the desk, and only a clerk answers it",
      in_turn,
    )
    proved require kept_in_turn

    lists_fixed = lists.all_old_rows(before.lists, _ => false)
    kept_lists_fixed =
      tx.keeps_rule("a list that has been sent is never changed or removed", lists_fixed)
    proved require kept_lists_fixed

    by_clerk =
      rules.lists_are_by_clerk(before, after, user_id, role, id => private_rows.read_as(id))
    kept_by_clerk = tx.keeps_rule("only a clerk sends a list", by_clerk)
    proved require kept_by_clerk

    lists_in_turn = rules.lists_are_in_turn(before, after)
    kept_lists_in_turn =
      tx.keeps_rule("a list answers an open inquiry, and takes the next number", lists_in_turn)
    proved require kept_lists_in_turn

    answered = rules.answers_have_lists(before, after)
    kept_answered = tx.keeps_rule("an inquiry is only answered by a new list", answered)
    proved require kept_answered

    no_hidden_titles = rules.lists_hide_no_titles(before, after, id => private_rows.read_as(id))
    kept_no_hidden_titles =
      tx.keeps_rule("a list keeps only the titles that it shows", no_hidden_titles)
    proved require kept_no_hidden_titles

    true_lists = rules.lists_are_true(before, after, id => private_rows.read_as(id))
    kept_true_lists = tx.keeps_rule("a list says what the customer's documents come to", true_lists)
    proved require kept_true_lists

    mails_fixed = lapse_mails.all_old_rows(before.lapse_mails, _ => false)
    kept_mails_fixed = tx.keeps_rule("a lapse that was mailed is never forgotten", mails_fixed)
    proved require kept_mails_fixed
  }
}
