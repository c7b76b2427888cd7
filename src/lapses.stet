// Mails a customer when someone else's change puts their newest list out of date. This runs as part
// of every change and can't reply to anyone, so a specialist doesn't learn who was mailed.
import server/private_rows { Reader }
import server/saved_state { Tx }
import server/store
import ./advising { Kinds, Types }
import ./folders
import ./notices
import ./standing
import ./state { State }

pub fn report(before: State, edit after: State, edit tx: Tx, read_as: fn(Str) -> Reader) {
  for (customer_id, number) in lapsed_lists(before, after, tx.user_id, read_as) {
    invariant every key: (Text, Int) {
      if (old after).lapse_mails.row(key) is some(at) { after.lapse_mails.row(key) == at }
    }

    after.lapse_mails.insert((customer_id, number), tx.now)
    notices.queue_lapse(edit tx, customer_id, number)
  }
}

// The lists to mail about, by customer and number.
fn lapsed_lists(
  before: State,
  after: State,
  user_id: Str,
  read_as: fn(Str) -> Reader,
) -> List<(Text, Int)> {
  // Nobody is mailed twice about a list, or about an older one, a closed inquiry or their own
  // change.
  claim every (customer_id, number) in result {
    after.lapse_mails.row((customer_id, number)) is none
      and number == after.lists.count_in(:under(customer_id))
      and after.requests.row(customer_id)?.stage is some(:asked | :answered)
      and customer_id != user_id
  }

  customer_ids = may_be_affected(before, after, user_id)
  if customer_ids.is_empty() { return [] }

  (old_kinds, kinds) = (before.kinds(), after.kinds())
  (old_types, types) = (before.types(), after.types())
  customer_ids.filter_map(customer_id => {
    is_open = after.requests.get(customer_id)?.stage is some(:asked | :answered)
    if not is_open { return none }
    number = after.lists.count_under(customer_id)
    if number == 0 or after.lapse_mails.has((customer_id, number)) { return none }

    reader = read_as(customer_id)
    has_lapsed = is_out_of_date(after, kinds, types, reader)
      and not is_out_of_date(before, old_kinds, old_types, reader)
    if has_lapsed { some((customer_id, number)) } else { none }
  })
}

// A ruling on a kind or a type may affect anyone who has asked for a list, and a verdict only its
// own customer. Whoever made the change is left out.
fn may_be_affected(before: State, after: State, user_id: Str) -> List<Text> {
  claim every customer_id in result { customer_id != user_id }

  has_same_rulebook = is_unchanged(before.rulings, after.rulings)
    and is_unchanged(before.type_rulings, after.type_rulings)
  customer_ids = if has_same_rulebook {
    with_changed_descriptions(before, after)
  } else {
    after.requests.all().keys()
  }

  customer_ids.filter(customer_id => customer_id != user_id)
}

// `all_changes` is cheap, since it only reads the rows that this change edited. They can all pass a
// test that always fails only if there are none.
fn is_unchanged<R: Copy + Owned + Equal, By: store.Indexes<Text, R>>(
  before: store.Table<Text, R, store.InMemory, By>,
  after: store.Table<Text, R, store.InMemory, By>,
) -> Bool {
  after.all_changes(before, (_, _, _) => false)
}

// A table has no loop over the rows that changed, so this visits them with a test that all pass.
fn with_changed_descriptions(before: State, after: State) -> List<Text> {
  var customer_ids = List<Text>()
  _ = after.descriptions.all_changes(before.descriptions, ((customer_id, _), _, _) => {
    if not customer_ids.has(customer_id) { customer_ids.push(customer_id) }
    true
  })

  customer_ids
}

fn is_out_of_date(db: State, kinds: Kinds, types: Types, reader: Reader) -> Bool {
  standing.assess(folders.open(db, reader), kinds, types).is_out_of_date
}
