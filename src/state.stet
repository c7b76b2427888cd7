// What the server saves, and the rules that it follows. Rows are held in memory, and each change is
// synced to a log on disk before the reply is sent.
import unicode
import server/members
import server/private_rows { Private }
import server/saved_state
import server/store
import ../share/advice { Advice, OwnName }
import ../share/papers { Kind, Remark }
import ../share/unlisted { Verdict, Wording }
import ./access
import ./folders
import ./roles { Role }
import ./standing { Stage }

// A form shows the message that follows each `where`.
pub type UserName = Text
  where not it.is_blank() and it.char_count() <= 100, "Enter a name of up to 100 characters."

// What a specialist has decided about a kind of document. A kind's revisions count from 1.
pub data Ruling { kind: Kind, revision: Int, specialist_id: Text, at: Moment }

// If two kinds had one name, a customer could tick both for one document.
pub data RulingIndexes { name: store.Index<Text> }

pub RulingIndexes is store.Indexes<Text, Ruling> {
  fn add_keys(edit self, _id: Text, ruling: Ruling) {
    @name.add_unique(unicode.name_key(ruling.kind.name))
  }
}

// The kinds of document that a customer says they hold.
pub data Ticks { kind_ids: List<Text> }

pub data Description {
  wording: Wording,
  written_at: Moment,
  verdict: Verdict = :waiting,
  specialist_id: Text? = none,
}

// A customer's request for a list, which is what lets clerks see their inquiry.
pub data Request { stage: Stage, asked_at: Moment }

pub data SentList {
  advice: Advice,
  own_names: List<OwnName> = [],
  note: Remark,
  clerk_id: Text,
  sent_at: Moment,
}

// A private row's owner is its customer, whose id is its key or begins it.
pub type State {
  pub names: store.Table<Text, UserName> = store.Table(),  // by user id
  // by kind id

  // Every ruling, including the current ones, by kind id and revision.
  pub history: store.Table<(Text, Int), Ruling> = store.Table(),

  pub ticks: store.Table<Text, Private<Ticks>> = store.Table(),
  pub descriptions: store.Table<(Text, Int), Private<Description>> = store.Table(),
  pub requests: store.Table<Text, Request> = store.Table(),  // by customer id
  pub lists: store.Table<(Text, Int), Private<SentList>> = store.Table(),
  pub rulings: store.Table<Text, Ruling, store.InMemory, RulingIndexes> = store.Table(),
}

pub State is store.Tables

// The rulings in force, by kind id, in the order that the kinds were added.
pub fn State.kinds(self) -> Map<Text, Kind> {
  Map.of(@rulings.all().to_list(), ((id, ruling)) => (id, ruling.kind))
}

pub const database = saved_state.Database<State>.new()

// Users sign in with an email address that they've shown is theirs. Their session is in a cookie.
pub const store_options: saved_state.Options = saved_state.Options {
  members: members.Options {
    token_transport: :cookie,
    names: :confirmed_emails,
    top_role: Role.admin.rank(),  // so that an admin who leaves can be removed by another
  },
}

pub State is saved_state.Stored {
  keeps_members = true
  keeps_jobs = true
  staff_role = Role.admin.rank()  // Only admins can call an export that takes `Staff`.

  // This runs after every change, whichever mutation, job or sign-up made it. If a rule is broken,
  // nothing is saved. state.tests breaks each one on purpose.
  fn rules(before: State, after: State, edit tx: saved_state.Tx) {
    State { names, rulings, history, ticks, descriptions, requests, lists } = after
    role = roles.with_rank(tx.role)

    only_own_name = names.all_changes(before.names, (member_id, _, _) => member_id == tx.user_id)
    tx.guard_rule("only an admin can set someone else's name", only_own_name or role is :admin)

    by_specialist = rulings.all_changes(before.rulings, (_, _, _) => access.may(role, :rule))
    tx.guard_rule("only a specialist says what the bank accepts", by_specialist)

    is_recorded = rulings.all_changes(before.rulings, (id, _, ruling) => {
      ruling is some(made)
        and made.specialist_id == tx.user_id
        and history.get((id, made.revision)) == made
    })

    tx.guard_rule("each ruling is recorded with who made it", is_recorded)

    history_is_fixed = history.all_old_rows(before.history, _ => false)
    tx.guard_rule("the record of rulings is never changed", history_is_fixed)

    only_own_ticks = ticks.all_changes(before.ticks, (id, _, row) => {
      id == tx.user_id and (row is none or row?.owner == id)
    })

    only_own_wording = descriptions.all_changes(before.descriptions, (key, old_row, new_row) => {
      was = old_row?.read(private_rows.read_as(key.0))
      now = new_row?.read(private_rows.read_as(key.0))
      (new_row is none or new_row?.owner == key.0)
        and (key.0 == tx.user_id or was?.wording == now?.wording)
    })

    tx.guard_rule(
      "only a customer says which documents they hold",
      only_own_ticks and only_own_wording,
    )

    // Whatever a customer writes goes to a specialist, and can't keep an earlier verdict.
    verdicts_by_specialist = descriptions.all_changes(before.descriptions, (key, _, row) => {
      now = row?.read(private_rows.read_as(key.0)) else return true
      now.verdict.needs_specialist()
        or (access.may(role, :rule) and now.specialist_id == tx.user_id)
    })

    tx.guard_rule("only a specialist gives a verdict", verdicts_by_specialist)

    opened_by_customer = requests.all_changes(before.requests, (id, old_request, request) => {
      if request?.stage == :asked {
        id == tx.user_id
      } else {
        old_request is not none and request is not none and access.may(role, :work_desk)
      }
    })

    tx.guard_rule(
      "only its customer opens an inquiry to the desk, and only a clerk answers it",
      opened_by_customer,
    )

    lists_are_fixed = lists.all_old_rows(before.lists, _ => false)
    tx.guard_rule("a list that has been sent is never changed or removed", lists_are_fixed)

    by_clerk = lists.all_changes(before.lists, (key, _, row) => {
      access.may(role, :work_desk)
        and row?.read(private_rows.read_as(key.0))?.clerk_id == tx.user_id
    })

    tx.guard_rule("only a clerk sends a list", by_clerk)

    lists_are_true = lists.all_changes(before.lists, (key, _, row) => {
      reader = private_rows.read_as(key.0)
      today = folders.open(before, reader).assess(before.kinds())
      row?.read(reader)?.advice == today.advice and not today.is_held_back
    })

    tx.guard_rule("a list says what the customer's documents come to", lists_are_true)
  }
}
