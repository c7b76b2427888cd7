// The tests that `State.rules` puts to every change. Each compares the saved data before and after
// it. Those that look inside private rows are handed `read_as`, since they may not call it.
import server/private_rows { Reader }
import server/store
import ../share/account_types { first_type_id }
import ../share/advice { Advice, OwnName }
import ./access
import ./answering
import ./folders
import ./promises
import ./roles { Role }
import ./state { Ruling, RulingIndexes, State, TypeRuling }

// ## Rulings, whether on kinds or on types of account

pub data Rulings<R: Signed, By: store.Indexes<Text, R>> {
  in_force: read store.Table<Text, R, store.InMemory, By>,
  history: read store.Table<(Text, Int), R>,
}

pub fn on_kinds(db: State) -> Rulings<Ruling, RulingIndexes> {
  Rulings { in_force: db.rulings, history: db.history }
}

pub fn on_types(db: State) -> Rulings<TypeRuling, store.NoIndexes> {
  Rulings { in_force: db.type_rulings, history: db.type_history }
}

pub trait Signed: Copy + Owned + Equal {
  number(self) -> Int
  made_by(self) -> Text
}

pub Ruling is Signed {
  fn number(self) -> Int { @revision }
  fn made_by(self) -> Text { @specialist_id }
}

pub TypeRuling is Signed {
  fn number(self) -> Int { @revision }
  fn made_by(self) -> Text { @specialist_id }
}

pub fn are_by_specialist<R: Signed, By: store.Indexes<Text, R>>(
  before: Rulings<R, By>,
  after: Rulings<R, By>,
  role: Role,
) -> Bool {
  after.in_force.all_changes(before.in_force, (_, _, _) => access.may(role, :rule))
    and after.history.all_changes(before.history, (_, _, _) => access.may(role, :rule))
}

// A revision has to be a new one, or an earlier ruling could be put back and leave no trace. This
// also stops a kind or a type from being deleted.
pub fn are_recorded<R: Signed, By: store.Indexes<Text, R>>(
  before: Rulings<R, By>,
  after: Rulings<R, By>,
  user_id: Str,
) -> Bool {
  is_in_history = after.in_force.all_changes(before.in_force, (id, old_ruling, ruling) => {
    ruling is some(made)
      and made.made_by() == user_id
      and made.number() > (old_ruling?.number() else 0)
      and after.history.get((id, made.number())) == made
  })

  is_in_history
    and after.history.all_new_values(before.history, made => made.made_by(), id => id == user_id)
}

// ## Kinds of document

// If two kinds' names read alike, a customer could tick both for one document.
pub fn new_names_are_apart(before: State, after: State) -> Bool {
  after.rulings.all_new_values(
    before.rulings,
    ruling => state.as_read(ruling.kind.name),
    name => after.rulings.count_by(it => it.name, name) <= 1,
  )
}

// ## Types of account

// An index wouldn't do, since it has no entry for a first type that has never been edited.
pub fn type_names_are_apart(before: State, after: State) -> Bool {
  after.type_rulings.all_changes(before.type_rulings, (id, _, ruling) => {
    name = state.as_read(ruling?.account_type.name else return true)
    after.types().all((other_id, other) => other_id == id or state.as_read(other.name) != name)
  })
}

pub fn first_type_stays_on_offer(before: State, after: State) -> Bool {
  after.type_rulings.all_changes(before.type_rulings, (id, _, ruling) => {
    id != first_type_id or ruling?.account_type.is_on_offer == true
  })
}

// ## Inquiries

pub fn ticks_are_own(before: State, after: State, user_id: Str) -> Bool {
  after.ticks.all_changes(before.ticks, (id, _, row) => {
    id == user_id and (row is none or row?.owner == id)
  })
}

pub fn choices_are_own(before: State, after: State, user_id: Str) -> Bool {
  after.choices.all_changes(before.choices, (id, _, row) => {
    id == user_id and (row is none or row?.owner == id)
  })
}

pub fn wording_is_own(
  before: State,
  after: State,
  user_id: Str,
  read_as: fn(Str) -> Reader,
) -> Bool {
  after.descriptions.all_changes(before.descriptions, ((customer_id, _), old_row, new_row) => {
    reader = read_as(customer_id)
    (new_row is none or new_row?.owner == customer_id)
      and (customer_id == user_id
        or old_row?.read(reader)?.wording == new_row?.read(reader)?.wording)
  })
}

// Whatever a customer writes goes to a specialist, and can't keep an earlier verdict. Nobody else
// may take one away.
pub fn verdicts_are_by_specialist(
  before: State,
  after: State,
  user_id: Str,
  role: Role,
  read_as: fn(Str) -> Reader,
) -> Bool {
  after.descriptions.all_changes(before.descriptions, ((customer_id, _), _, row) => {
    saved = row?.read(read_as(customer_id)) else return true
    if saved.verdict.needs_specialist() { return customer_id == user_id or access.may(role, :rule) }
    access.may(role, :rule) and saved.specialist_id == user_id
  })
}

// Otherwise a customer would see that their document was recognized, and it would prove nothing.
pub fn verdicts_name_known_kinds(before: State, after: State, read_as: fn(Str) -> Reader) -> Bool {
  after.descriptions.all_changes(before.descriptions, ((customer_id, _), _, row) => {
    some(:counts_as(kind_id)) = row?.read(read_as(customer_id))?.verdict else return true
    after.rulings.has(kind_id)
  })
}

pub fn requests_are_in_turn(before: State, after: State, user_id: Str, role: Role) -> Bool {
  after.requests.all_changes(before.requests, (customer_id, old_request, request) => {
    if request?.stage == :asked { return customer_id == user_id }
    if old_request?.stage == :closed and request?.stage != :closed { return false }
    old_request is not none and request is not none and access.may(role, :work_desk)
  })
}

// ## Lists

pub fn lists_are_by_clerk(
  before: State,
  after: State,
  user_id: Str,
  role: Role,
  read_as: fn(Str) -> Reader,
) -> Bool {
  after.lists.all_changes(before.lists, ((customer_id, _), _, row) => {
    access.may(role, :work_desk) and row?.read(read_as(customer_id))?.clerk_id == user_id
  })
}

// A folder finds its newest list by counting them, so a number that was skipped would hide one.
pub fn lists_are_in_turn(before: State, after: State) -> Bool {
  after.lists.all_changes(before.lists, ((customer_id, number), _, _) => {
    before.requests.get(customer_id)?.stage is some(:asked | :answered)
      and number == before.lists.count_under(customer_id) + 1
  })
}

// Otherwise an inquiry would leave the tray to send, and its customer would wait for good.
pub fn answers_have_lists(before: State, after: State) -> Bool {
  after.requests.all_changes(before.requests, (customer_id, _, request) => {
    request?.stage != :answered
      or after.lists.has((customer_id, before.lists.count_under(customer_id) + 1))
  })
}

pub fn lists_are_true(before: State, after: State, read_as: fn(Str) -> Reader) -> Bool {
  after.lists.all_changes(before.lists, ((customer_id, _), _, row) => {
    reader = read_as(customer_id)
    list = row?.read(reader) else return false
    today = answering.answer(folders.open(before, reader), before.kinds(), before.types())
    list.advice == today.advice
      and list.own_names == today.own_names
      and list.others == today.others
      and list.preferred_id == today.account.preferred_id
      and not today.is_held_back
  })
}

// A list is kept for good, so its customer could never take back a title that it has and doesn't
// show. It shows at most one beside each paper to bring.
pub fn lists_hide_no_titles(before: State, after: State, read_as: fn(Str) -> Reader) -> Bool {
  after.lists.all_changes(before.lists, ((customer_id, _), _, row) => {
    list = row?.read(read_as(customer_id)) else return false
    shows_all(list.advice, list.own_names)
      and list.others.all(other => shows_all(other.advice, other.own_names))
  })
}

fn shows_all(advice: Advice, own_names: [OwnName]) -> Bool {
  claim if promises.shows_every_name(advice, own_names) { result }

  own_names.all(own => {
    own_names.count(other => other.kind_id == own.kind_id) <= advice.count_of(own.kind_id)
  })
}
