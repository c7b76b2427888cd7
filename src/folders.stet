// Reads one customer's private rows, and works out what they come to. That takes a Reader, which
// only access.stet gives out.
import server/private_rows { Private, Reader }
import server/store
import ../share/account_types { AccountType, first_type_id }
import ../share/advice { Advice, OtherAccount, OwnName, PaperId }
import ../share/papers { Kind, PaperCount, Proof }
import ./advising { Hand, Kinds, Types }
import ./counting
import ./promises { Plan }
import ./standing { Tray }
import ./state { Description, Request, SentList, State }

// All that the bank has on a customer's inquiry. Descriptions go by their numbers.
pub data Folder {
  chosen_id: Text,  // their type of account, whether or not it's on offer
  ticked: Map<Text, PaperCount>,
  descriptions: Map<Int, Description>,
  request: Request?,
  newest_list: SentList?,
}

// What a folder comes to under today's rulings.
pub data Assessment {
  held: Hand,
  advice: Advice,
  own_names: List<OwnName>,  // those that the advice shows
  others: List<OtherAccount>,
  preferred_id: Text?,  // the account's, for a new list to keep
  is_held_back: Bool,
  is_out_of_date: Bool,  // whether the newest list is
  tray: Tray?,           // none until the customer asks for a list
}

pub fn open(db: State, reader: Reader) -> Folder {
  // It has this customer's choice and all of their ticks and descriptions, and nobody else's.
  claim result.chosen_id == (db.choices.row(reader.owner)?.read(reader)?.type_id else first_type_id)
  claim result.ticked == (db.ticks.row(reader.owner)?.read(reader)?.counts else Map())
  claim every number: Int {
    result.descriptions.get(number) == db.descriptions.row((reader.owner, number))?.read(reader)
  }

  // privacy.stet needs their order too.
  claim identical(result.descriptions, by_number(own_rows(db.descriptions, reader)))
  claim result.request == db.requests.row(reader.owner)
  claim result.newest_list
    == db.lists.row((reader.owner, db.lists.count_in(:under(reader.owner))))?.read(reader)

  id = reader.owner
  Folder {
    chosen_id: db.choices.get(id).map(row => inside(row, reader).type_id) else first_type_id,
    ticked: db.ticks.get(id).map(row => inside(row, reader).counts) else Map(),
    descriptions: by_number(own_rows(db.descriptions, reader)),
    request: db.requests.get(id),
    newest_list: db.lists.get((id, db.lists.count_under(id))).map(row => inside(row, reader)),
  }
}

// A table of descriptions or lists, by customer and number.
pub type Numbered<T: Copy + Owned> = store.Table<(Text, Int), Private<T>>

// One customer's rows with their numbers, lowest first.
pub fn own_rows<T: Copy + Owned>(rows: Numbered<T>, reader: Reader) -> List<(Int, T)> {
  claim result.size == rows.count_in(:under(reader.owner))
  claim every i in 1..result.size { result[i - 1].0 < result[i].0 }
  claim every (number, value) in result {
    rows.row((reader.owner, number))?.read(reader) is some(saved) and identical(saved, value)
  }

  claim every number: Int {
    if rows.row((reader.owner, number)) is not none {
      any row in result { row.0 == number }
    }
  }

  rows.keys_in(:under(reader.owner)).map(key => {
    (key.1, inside(rows.get(key) else panic("it has just been listed"), reader))
  })
}

fn by_number(rows: [(Int, Description)]) -> Map<Int, Description> { Map.of(rows, row => row) }

pub fn inside<T: Copy + Owned>(row: Private<T>, reader: Reader) -> T {
  row.read(reader) else panic("a row's key begins with its owner")
}

pub fn Folder.is_empty(self) -> Bool { @ticked.is_empty() and @descriptions.is_empty() }

pub fn Folder.assess(self, kinds: Kinds, types: Types) -> Assessment {
  require types.has(first_type_id)
  spec its_id = if types.get(@chosen_id)?.is_on_offer == true { @chosen_id } else { first_type_id }
  spec its_account = types[its_id]

  // The rule on new lists calls this too, so only these claims would notice a slip in it.
  claim every id: PaperId {
    result.held.get(id)
      == if counting.holds(self, id, kinds) { kinds.get(id.kind_id) } else { none }
  }

  claim promises.is_for(result.advice, its_id, its_account)
  claim promises.is_right(result.advice, result.held, kinds, its_account)
  claim result.preferred_id == its_account.preferred_id

  // No kind serves as more proofs than the customer has papers of it that count.
  claim every id: Text {
    result.advice.count_of(id) <= counting.papers_that_count(self, id, kinds)
  }

  // Nobody is told that something is missing when those papers would cover everything.
  claim every ids: (Text, Text, Text) {
    if @could_bring(ids, kinds, its_account) { result.advice.is_complete() }
  }

  // Each name is the title of a description that was recognized as its kind, and none is used
  // twice.
  claim every own: OwnName {
    result.own_names.count(other => other == own) <= counting.times_recognized(self, own)
  }

  claim every other in result.others {
    every own: OwnName {
      other.own_names.count(it => it == own) <= counting.times_recognized(self, own)
    }
  }

  // There's at most one name for each paper to bring.
  claim promises.shows_every_name(result.advice, result.own_names)
  claim every other in result.others { promises.shows_every_name(other.advice, other.own_names) }

  // Nobody is told that their papers would open an account unless each proof that it needs has a
  // separate paper that it takes.
  claim if result.advice.is_complete() {
    promises.plan_in(result.advice).opens(result.held, its_account)
  }

  claim every other in result.others {
    promises.would_open(other.advice, result.held, types)
      and promises.follows_preference(
        other.advice,
        result.held,
        types[other.advice.account.type_id],
      )
      and other.advice.account.type_id != its_id
      and every id: Text {
        other.advice.count_of(id) <= counting.papers_that_count(self, id, kinds)
      }
  }

  // An answer with a gap leaves out no account on offer that the papers would open.
  claim if result.advice.is_complete() {
    result.others.is_empty()
  } else {
    promises.names_all_that_open(result.others, result.held, types)
  }

  claim result.is_held_back
    == (not promises.plan_in(result.advice).opens(result.held, its_account)
      and any _, description in @descriptions {
        description.verdict is :waiting | :unclear(_) | :answered(_)
      })

  claim result.is_out_of_date
    == (@newest_list is some(list)
      and (list.advice.account != result.advice.account
        or (any proof: Proof {
          not promises.reads_true(
            list.advice.get(proof),
            proof,
            advising.advise(result.held, kinds, its_id, AccountType {
              ..its_account,
              preferred_id: list.preferred_id,
            }),
            result.held,
            kinds,
            its_account,
          )
        })
        or @points_to_nothing(list.advice, list.own_names)
        or @misleads_about_others(list, result.others, result.held, types)))

  claim if @newest_list is some(list) and not result.is_out_of_date {
    promises.is_for(list.advice, its_id, its_account)
      and promises.is_safe_to_follow(list.advice, result.held, kinds, its_account)
  }

  // An open inquiry is only set aside while its list is current, or a verdict is awaited.
  claim result.tray == match @request?.stage {
    none => none
    some(:closed) => some(Tray.closed)
    some(stage) => some(
      if stage is :answered and not result.is_out_of_date {
        Tray.sent
      } else if result.is_held_back {
        Tray.waiting
      } else {
        Tray.to_send
      }
    )
  }

  (held, all_names) = (counting.hand(self, kinds), counting.own_names(self))
  type_id = @answered_for(types)
  account = types[type_id]
  advice = advising.advise(held, kinds, type_id, account)
  prove every ids: (Text, Text, Text) {
    if @could_bring(ids, kinds, account) { advice.is_complete() }
  } by {
    prove first_papers(ids, account).opens(held, account)
  }

  others = if advice.is_complete() {
    []
  } else {
    advising.accounts_opened(held, types, type_id, all_names)
  }

  is_held_back = standing.is_held_back(advice, @awaits_verdict())
  is_out_of_date = @newest_list is some(list)
    and not (advice_holds(list, advice, held, kinds, account)
      and standing.own_names_hold(list.advice, list.own_names, all_names)
      and @others_hold(list, others, held, types))
  tray = @request.map(request => standing.tray(request.stage, is_out_of_date, is_held_back))
  own_names = advice.names_shown(all_names)
  Assessment {
    held,
    advice,
    own_names,
    others,
    preferred_id: account.preferred_id,
    is_held_back,
    is_out_of_date,
    tray,
  }
}

// A preference can move a gap from income to address. So that a change of preference can't put a
// list out of date, the list is compared with what its own preference comes to today.
fn advice_holds(
  list: SentList,
  today: Advice,
  held: Hand,
  kinds: Kinds,
  account: AccountType,
) -> Bool {
  if list.preferred_id == account.preferred_id {
    return standing.still_holds(list.advice, today, held, kinds, account)
  }

  as_preferred_then = AccountType { ..account, preferred_id: list.preferred_id }
  comparable = advising.advise(held, kinds, today.account.type_id, as_preferred_then)
  standing.still_holds(list.advice, comparable, held, kinds, account)
}

// Whether what a list says of other accounts still holds, given those that would be named `today`.
fn Folder.others_hold(
  self,
  list: SentList,
  today: [OtherAccount],
  held: Hand,
  types: Types,
) -> Bool {
  claim result == not @misleads_about_others(list, today, held, types)

  if list.others.is_empty() { return list.advice.is_complete() or today.is_empty() }
  all_names = counting.own_names(self)
  list.others.all(other => {
    standing.still_opens(other, held, types)
      and standing.own_names_hold(other.advice, other.own_names, all_names)
  })
}

fn Folder.answered_for(self, types: Types) -> Text {
  if types.get(@chosen_id) is some(chosen) and chosen.is_on_offer {
    @chosen_id
  } else {
    first_type_id
  }
}

fn Folder.awaits_verdict(self) -> Bool {
  @descriptions.any((_, description) => not description.verdict.is_settled())
}

// Setting, changing or clearing a preference makes no difference to whether a list is out of date.
// Nothing calls this code.
pub fn preference_lapses_no_list(
  folder: Folder,
  kinds: Kinds,
  before: Types,
  after: Types,
) -> ProofOnly<Bool> {
  proved require before.has(first_type_id) and differ_only_in_preferences(before, after)
  claim result

  (was, now) = (folder.assess(kinds, before), folder.assess(kinds, after))
  prove identical(was.held, now.held)

  // The same other accounts would open.
  prove every advice: Advice {
    promises.would_open(advice, was.held, before) == promises.would_open(advice, was.held, after)
  }

  prove if was.others.size > 0 { now.others.size > 0 } by {
    if was.others.size > 0 {
      prove promises.plan_in(was.others[0].advice)
        .opens(was.held, after[was.others[0].advice.account.type_id])
    }
  }

  prove if now.others.size > 0 { was.others.size > 0 } by {
    if now.others.size > 0 {
      prove promises.plan_in(now.others[0].advice)
        .opens(was.held, before[now.others[0].advice.account.type_id])
    }
  }

  // Both compare the list with the same advice, and judge it alike.
  list = folder.newest_list else return proof_only(was.is_out_of_date == now.is_out_of_date)
  spec id = was.advice.account.type_id
  prove every today: Advice {
    every proof: Proof {
      promises.reads_true(list.advice.get(proof), proof, today, was.held, kinds, before[id])
        == promises.reads_true(list.advice.get(proof), proof, today, was.held, kinds, after[id])
    }
  }

  proof_only(was.is_out_of_date == now.is_out_of_date)
}

// ## What the claims mean

spec fn differ_only_in_preferences(before: Types, after: Types) -> Bool {
  every id: Text {
    identical(before.get(id).map(without_preference), after.get(id).map(without_preference))
  }
}

spec fn without_preference(account: AccountType) -> AccountType {
  AccountType { ..account, preferred_id: none }
}

// These kinds would serve as identity, address and income, and there's a paper for each use. The
// kind for a proof that the account doesn't need is ignored.
spec fn Folder.could_bring(
  self,
  ids: (Text, Text, Text),
  kinds: Kinds,
  account: AccountType,
) -> Bool {
  every proof: Proof {
    if kind_for(proof, ids, account) is some(id) {
      kinds.get(id) is some(kind)
        and promises.serves(id, kind, proof, account)
        and Proof.all.count(other => kind_for(other, ids, account) == id)
          <= counting.papers_that_count(self, id, kinds)
    }
  }
}

spec fn kind_for(proof: Proof, ids: (Text, Text, Text), account: AccountType) -> Text? {
  if not account.needs.has(proof) { return none }
  match proof {
    :identity => ids.0
    :address => ids.1
    :income => ids.2
  }
}

spec fn first_papers(ids: (Text, Text, Text), account: AccountType) -> Plan {
  (identity, address, income) = (
    kind_for(:identity, ids, account),
    kind_for(:address, ids, account),
    kind_for(:income, ids, account),
  )
  Plan {
    identity: identity.map(kind_id => PaperId { kind_id }),
    address: address.map(kind_id => PaperId {
      kind_id,
      ordinal: if identity == kind_id { 2 } else { 1 },
    }),
    income: income.map(kind_id => PaperId {
      kind_id,
      ordinal: [identity, address, income].count(id => id == kind_id),
    }),
  }
}

// The advice says to bring a described document, which no longer counts as its kind.
spec fn Folder.points_to_nothing(self, sent: Advice, own_names: [OwnName]) -> Bool {
  any proof: Proof {
    promises.name_for(proof, sent, own_names) is some(own)
      and counting.times_recognized(self, own) < promises.times_named(own, sent, own_names)
  }
}

// What the list says of another account is no longer so, or it has a gap and should now name one.
spec fn Folder.misleads_about_others(
  self,
  list: SentList,
  today: [OtherAccount],
  held: Hand,
  types: Types,
) -> Bool {
  (not list.advice.is_complete() and list.others.size == 0 and today.size > 0)
    or any other in list.others {
      not promises.would_open(other.advice, held, types)
        or @points_to_nothing(other.advice, other.own_names)
    }
}
