// Where an inquiry stands. This is worked out afresh each time, so a change of ruling moves
// inquiries from tray to tray without anyone having to find them.
import ../share/account_types { AccountType, first_type_id }
import ../share/advice { Advice }
import ../share/papers { Proof }
import ./advising { Kinds, Types }
import ./answering { TodaysAnswer }
import ./folders { Folder }
import ./judging
import ./promises

pub type Stage = asked | answered | closed
pub type Tray = to_send | waiting | sent | closed

pub data Assessment {
  answer: TodaysAnswer,
  is_out_of_date: Bool,  // whether the newest list is
  tray: Tray?,           // none until the customer asks for a list
}

pub fn assess(folder: Folder, kinds: Kinds, types: Types) -> Assessment {
  from types
  require types.has(first_type_id)
  claim identical(result.answer, answering.answer(folder, kinds, types))
  claim result.is_out_of_date
    == (folder.newest_list is some(list)
      and judging.misleads(list, folder, result.answer, kinds, types))
  claim if folder.newest_list is some(list) and not result.is_out_of_date {
    is_safe_today(list.advice, result.answer, kinds)
  }

  claim result.tray == folder.request.map(request => belongs_in(request.stage, result))

  answer = answering.answer(folder, kinds, types)
  is_out_of_date =
    folder.newest_list is some(list) and not judging.is_current(list, folder, answer, kinds, types)
  tray = folder.request.map(request => tray_for(request.stage, is_out_of_date, answer.is_held_back))
  Assessment { answer, is_out_of_date, tray }
}

table tray_for(stage: Stage, is_out_of_date: Bool, is_held_back: Bool) -> Tray {
  :closed   | _     | _     => :closed
  :answered | false | _     => :sent
  _         | _     | true  => :waiting
  _         | _     | false => :to_send
}

// Setting, changing or clearing a preference makes no difference to whether a list is out of date.
// Nothing calls this code.
pub fn preference_lapses_no_list(
  folder: Folder,
  kinds: Kinds,
  before: Types,
  after: Types,
) -> ProofOnly<Bool> {
  proved require before.has(first_type_id) and differ_only_in_preferences(before, after)
  claim result

  (earlier, later) = (assess(folder, kinds, before), assess(folder, kinds, after))
  (was, now) = (earlier.answer, later.answer)
  prove identical(was.held, now.held)

  // Their own account has a gap under both or neither.
  prove was.advice.is_complete() == now.advice.is_complete() by {
    prove promises.plan_in(was.advice).opens(was.held, was.account)
      == promises.plan_in(was.advice).opens(now.held, now.account)
    prove promises.plan_in(now.advice).opens(was.held, was.account)
      == promises.plan_in(now.advice).opens(now.held, now.account)
  }

  // The same other accounts would open.
  prove every advice: Advice {
    promises.would_open(advice, was.held, before) == promises.would_open(advice, was.held, after)
  }

  prove if was.others.size > 0 { now.others.size > 0 } by {
    if was.others.size > 0 {
      prove promises.plan_in(was.others[0].advice)
        .opens(was.held, after[was.others[0].advice.account.type_id])
    }
  }

  prove if now.others.size > 0 { was.others.size > 0 } by {
    if now.others.size > 0 {
      prove promises.plan_in(now.others[0].advice)
        .opens(was.held, before[now.others[0].advice.account.type_id])
    }
  }

  // Both compare the list with the same advice, and judge it alike.
  list = folder.newest_list else return proof_only(earlier.is_out_of_date == later.is_out_of_date)
  spec id = was.advice.account.type_id
  prove every today: Advice {
    every proof: Proof {
      promises.reads_true(list.advice.get(proof), proof, today, was.held, kinds, before[id])
        == promises.reads_true(list.advice.get(proof), proof, today, was.held, kinds, after[id])
    }
  }

  proof_only(earlier.is_out_of_date == later.is_out_of_date)
}

// ## What the claims mean

// It's for today's account, and nobody who goes by it is turned away.
spec fn is_safe_today(sent: Advice, today: TodaysAnswer, kinds: Kinds) -> Bool {
  promises.is_for(sent, today.advice.account.type_id, today.account)
    and promises.is_safe_to_follow(sent, today.held, kinds, today.account)
}

// An open inquiry is only set aside while its list is current, or a verdict is awaited.
spec fn belongs_in(stage: Stage, today: Assessment) -> Tray {
  if stage is :closed { return :closed }
  if stage is :answered and not today.is_out_of_date { return :sent }
  if today.answer.is_held_back { :waiting } else { :to_send }
}

spec fn differ_only_in_preferences(before: Types, after: Types) -> Bool {
  every id: Text {
    identical(before.get(id).map(without_preference), after.get(id).map(without_preference))
  }
}

spec fn without_preference(account: AccountType) -> AccountType {
  AccountType { ..account, preferred_id: none }
}
