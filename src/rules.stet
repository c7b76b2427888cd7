// The rules that `State.rules` puts to every change, in four groups. Each compares the saved data
// before and after it. `keeps_rule` tests a rule as the server runs, and the `proved require` after
// it has the prover show that no change can break it. Those that look inside private rows are
// handed `read_as`, since they may not call it.
import server/private_rows { Reader }
import server/saved_state { Tx }
import server/store
import ../share/account_types { first_type_id }
import ../share/advice { Advice, OwnName }
import ./access
import ./answering
import ./folders
import ./promises
import ./roles { Role }
import ./state { Ruling, RulingIndexes, State, TypeRuling }

// ## Kinds of document

pub fn keep_for_kinds(before: State, after: State, edit tx: Tx, role: Role) {
  (was, now) = (on_kinds(before), on_kinds(after))

  by_specialist = are_by_specialist(was, now, role)
  kept_by_specialist = tx.keeps_rule("only a specialist says what the bank accepts", by_specialist)
  proved require kept_by_specialist

  history_fixed = after.history.all_old_rows(before.history, _ => false)
  kept_history_fixed = tx.keeps_rule("the record of rulings is never changed", history_fixed)
  proved require kept_history_fixed

  recorded = are_recorded(was, now, tx.user_id)
  kept_recorded = tx.keeps_rule("each ruling is recorded with who made it", recorded)
  proved require kept_recorded

  names_apart = new_names_are_apart(before, after)
  kept_names_apart = tx.keeps_rule("no two kinds share a name", names_apart)
  proved require kept_names_apart
}

// If two kinds' names read alike, a customer could tick both for one document.
fn new_names_are_apart(before: State, after: State) -> Bool {
  after.rulings.all_new_values(
    before.rulings,
    ruling => state.as_read(ruling.kind.name),
    name => after.rulings.count_by(it => it.name, name) <= 1,
  )
}

// ## Types of account

pub fn keep_for_types(before: State, after: State, edit tx: Tx, role: Role) {
  (was, now) = (on_types(before), on_types(after))

  by_specialist = are_by_specialist(was, now, role)
  kept_by_specialist = tx.keeps_rule("only a specialist changes a type of account", by_specialist)
  proved require kept_by_specialist

  history_fixed = after.type_history.all_old_rows(before.type_history, _ => false)
  kept_history_fixed =
    tx.keeps_rule("the record of changes to types is never changed", history_fixed)
  proved require kept_history_fixed

  recorded = are_recorded(was, now, tx.user_id)
  kept_recorded = tx.keeps_rule("each change to a type is recorded with who made it", recorded)
  proved require kept_recorded

  names_apart = type_names_are_apart(before, after)
  kept_names_apart = tx.keeps_rule("no two types share a name", names_apart)
  proved require kept_names_apart

  first_on_offer = first_type_stays_on_offer(before, after)
  kept_first_on_offer = tx.keeps_rule("the first type is always on offer", first_on_offer)
  proved require kept_first_on_offer
}

// An index wouldn't do, since it has no entry for a first type that has never been edited.
fn type_names_are_apart(before: State, after: State) -> Bool {
  after.type_rulings.all_changes(before.type_rulings, (id, _, ruling) => {
    name = state.as_read(ruling?.account_type.name else return true)
    after.types().all((other_id, other) => other_id == id or state.as_read(other.name) != name)
  })
}

fn first_type_stays_on_offer(before: State, after: State) -> Bool {
  after.type_rulings.all_changes(before.type_rulings, (id, _, ruling) => {
    id != first_type_id or ruling?.account_type.is_on_offer == true
  })
}

// ## Rulings, whether on kinds or on types of account

// The rulings in force go by id, and the history by id and revision.
data Rulings<R: Signed, By: store.Indexes<Text, R>> {
  in_force: read store.Table<Text, R, store.InMemory, By>,
  history: read store.Table<(Text, Int), R>,
}

fn on_kinds(db: State) -> Rulings<Ruling, RulingIndexes> {
  Rulings { in_force: db.rulings, history: db.history }
}

fn on_types(db: State) -> Rulings<TypeRuling, store.NoIndexes> {
  Rulings { in_force: db.type_rulings, history: db.type_history }
}

// A ruling of either sort has the number of its revision, and the id of whoever made it.
trait Signed: Copy + Owned + Equal {
  number(self) -> Int
  made_by(self) -> Text
}

Ruling is Signed {
  fn number(self) -> Int { @revision }
  fn made_by(self) -> Text { @specialist_id }
}

TypeRuling is Signed {
  fn number(self) -> Int { @revision }
  fn made_by(self) -> Text { @specialist_id }
}

fn are_by_specialist<R: Signed, By: store.Indexes<Text, R>>(
  before: Rulings<R, By>,
  after: Rulings<R, By>,
  role: Role,
) -> Bool {
  after.in_force.all_changes(before.in_force, (_, _, _) => access.may(role, :rule))
    and after.history.all_changes(before.history, (_, _, _) => access.may(role, :rule))
}

// A revision has to be a new one, or an earlier ruling could be put back and leave no trace. This
// also stops a kind or a type from being deleted.
fn are_recorded<R: Signed, By: store.Indexes<Text, R>>(
  before: Rulings<R, By>,
  after: Rulings<R, By>,
  user_id: Str,
) -> Bool {
  is_in_history = after.in_force.all_changes(before.in_force, (id, old_ruling, ruling) => {
    ruling is some(made)
      and made.made_by() == user_id
      and made.number() > (old_ruling?.number() else 0)
      and after.history.get((id, made.number())) == made
  })

  is_in_history
    and after.history.all_new_values(before.history, made => made.made_by(), id => id == user_id)
}

// ## Inquiries

pub fn keep_for_inquiries(
  before: State,
  after: State,
  edit tx: Tx,
  role: Role,
  read_as: fn(Str) -> Reader,
) {
  own = ticks_are_own(before, after, tx.user_id)
    and wording_is_own(before, after, tx.user_id, read_as)
  kept_own = tx.keeps_rule("only a customer says which documents they hold", own)
  proved require kept_own

  own_choice = choices_are_own(before, after, tx.user_id)
  kept_own_choice = tx.keeps_rule("only a customer chooses their account", own_choice)
  proved require kept_own_choice

  verdicts = verdicts_are_by_specialist(before, after, tx.user_id, role, read_as)
  kept_verdicts = tx.keeps_rule("only a specialist gives a verdict", verdicts)
  proved require kept_verdicts

  known = verdicts_name_known_kinds(before, after, read_as)
  kept_known = tx.keeps_rule("a document only counts as a kind in the rulebook", known)
  proved require kept_known

  in_turn = requests_are_in_turn(before, after, tx.user_id, role)
  kept_in_turn = tx.keeps_rule(
    "only its customer opens an inquiry to the desk, and only a clerk answers it",
    in_turn,
  )
  proved require kept_in_turn
}

fn ticks_are_own(before: State, after: State, user_id: Str) -> Bool {
  after.ticks.all_changes(before.ticks, (id, _, row) => {
    id == user_id and (row is none or row?.owner == id)
  })
}

fn choices_are_own(before: State, after: State, user_id: Str) -> Bool {
  after.choices.all_changes(before.choices, (id, _, row) => {
    id == user_id and (row is none or row?.owner == id)
  })
}

fn wording_is_own(before: State, after: State, user_id: Str, read_as: fn(Str) -> Reader) -> Bool {
  after.descriptions.all_changes(before.descriptions, ((customer_id, _), old_row, new_row) => {
    reader = read_as(customer_id)
    (new_row is none or new_row?.owner == customer_id)
      and (customer_id == user_id
        or old_row?.read(reader)?.wording == new_row?.read(reader)?.wording)
  })
}

// Whatever a customer writes goes to a specialist, and can't keep an earlier verdict. Nobody else
// may take one away.
fn verdicts_are_by_specialist(
  before: State,
  after: State,
  user_id: Str,
  role: Role,
  read_as: fn(Str) -> Reader,
) -> Bool {
  after.descriptions.all_changes(before.descriptions, ((customer_id, _), _, row) => {
    saved = row?.read(read_as(customer_id)) else return true
    if saved.verdict.needs_specialist() { return customer_id == user_id or access.may(role, :rule) }
    access.may(role, :rule) and saved.specialist_id == user_id
  })
}

// Otherwise a customer would see that their document was recognized, and it would prove nothing.
fn verdicts_name_known_kinds(before: State, after: State, read_as: fn(Str) -> Reader) -> Bool {
  after.descriptions.all_changes(before.descriptions, ((customer_id, _), _, row) => {
    some(:counts_as(kind_id)) = row?.read(read_as(customer_id))?.verdict else return true
    after.rulings.has(kind_id)
  })
}

fn requests_are_in_turn(before: State, after: State, user_id: Str, role: Role) -> Bool {
  after.requests.all_changes(before.requests, (customer_id, old_request, request) => {
    if request?.stage == :asked { return customer_id == user_id }
    if old_request?.stage == :closed and request?.stage != :closed { return false }
    old_request is not none and request is not none and access.may(role, :work_desk)
  })
}

// ## Lists

pub fn keep_for_lists(
  before: State,
  after: State,
  edit tx: Tx,
  role: Role,
  read_as: fn(Str) -> Reader,
) {
  lists_fixed = after.lists.all_old_rows(before.lists, _ => false)
  kept_lists_fixed =
    tx.keeps_rule("a list that has been sent is never changed or removed", lists_fixed)
  proved require kept_lists_fixed

  by_clerk = lists_are_by_clerk(before, after, tx.user_id, role, read_as)
  kept_by_clerk = tx.keeps_rule("only a clerk sends a list", by_clerk)
  proved require kept_by_clerk

  lists_in_turn = lists_are_in_turn(before, after)
  kept_lists_in_turn =
    tx.keeps_rule("a list answers an open inquiry, and takes the next number", lists_in_turn)
  proved require kept_lists_in_turn

  answered = answers_have_lists(before, after)
  kept_answered = tx.keeps_rule("an inquiry is only answered by a new list", answered)
  proved require kept_answered

  no_hidden_titles = lists_hide_no_titles(before, after, read_as)
  kept_no_hidden_titles =
    tx.keeps_rule("a list keeps only the titles that it shows", no_hidden_titles)
  proved require kept_no_hidden_titles

  true_lists = lists_are_true(before, after, read_as)
  kept_true_lists = tx.keeps_rule("a list says what the customer's documents come to", true_lists)
  proved require kept_true_lists
}

fn lists_are_by_clerk(
  before: State,
  after: State,
  user_id: Str,
  role: Role,
  read_as: fn(Str) -> Reader,
) -> Bool {
  after.lists.all_changes(before.lists, ((customer_id, _), _, row) => {
    access.may(role, :work_desk) and row?.read(read_as(customer_id))?.clerk_id == user_id
  })
}

// A folder finds its newest list by counting them, so a number that was skipped would hide one.
fn lists_are_in_turn(before: State, after: State) -> Bool {
  after.lists.all_changes(before.lists, ((customer_id, number), _, _) => {
    before.requests.get(customer_id)?.stage is some(:asked | :answered)
      and number == before.lists.count_under(customer_id) + 1
  })
}

// Otherwise an inquiry would leave the tray to send, and its customer would wait for good.
fn answers_have_lists(before: State, after: State) -> Bool {
  after.requests.all_changes(before.requests, (customer_id, _, request) => {
    request?.stage != :answered
      or after.lists.has((customer_id, before.lists.count_under(customer_id) + 1))
  })
}

fn lists_are_true(before: State, after: State, read_as: fn(Str) -> Reader) -> Bool {
  after.lists.all_changes(before.lists, ((customer_id, _), _, row) => {
    reader = read_as(customer_id)
    list = row?.read(reader) else return false
    today = answering.answer(folders.open(before, reader), before.kinds(), before.types())
    list.advice == today.advice
      and list.own_names == today.own_names
      and list.others == today.others
      and list.preferred_id == today.account.preferred_id
      and not today.is_held_back
  })
}

// A list is kept for good, so its customer could never take back a title that it has and doesn't
// show. It shows at most one beside each paper to bring.
fn lists_hide_no_titles(before: State, after: State, read_as: fn(Str) -> Reader) -> Bool {
  after.lists.all_changes(before.lists, ((customer_id, _), _, row) => {
    list = row?.read(read_as(customer_id)) else return false
    shows_all(list.advice, list.own_names)
      and list.others.all(other => shows_all(other.advice, other.own_names))
  })
}

fn shows_all(advice: Advice, own_names: [OwnName]) -> Bool {
  claim if promises.shows_every_name(advice, own_names) { result }

  own_names.all(own => {
    own_names.count(other => other.kind_id == own.kind_id) <= advice.count_of(own.kind_id)
  })
}
