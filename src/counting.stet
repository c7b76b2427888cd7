// Counts a customer's papers, from their ticks and the descriptions that have been recognized.
import ../share/advice { OwnName, PaperId }
import ../share/papers { Kind }
import ./advising { Hand, Kinds }
import ./folders { Folder }

// The papers that count. They're in the rulebook's order, so that the advice doesn't depend on the
// order of the ticks.
pub fn hand(folder: Folder, kinds: Kinds) -> Hand {
  claim every id: PaperId {
    result.get(id) == if holds(folder, id, kinds) { kinds.get(id.kind_id) } else { none }
  }

  names = own_names(folder)
  var held: Hand = Map()
  for kind_id, kind in kinds {
    invariant every id: PaperId {
      held.get(id)
        == if holds(folder, id, kinds) and not _rest.has(id.kind_id) {
          kinds.get(id.kind_id)
        } else {
          none
        }
    }

    // These aren't added up, since people tick what they've also described.
    ticked: Int = folder.ticked.get(kind_id) else 0
    entered = max(ticked, names.count(own => own.kind_id == kind_id))
    count = if kind.counts_each { entered } else { min(entered, 1) }
    add_papers(edit held, kind_id, kind, count)
  }

  held
}

fn add_papers(edit held: Hand, kind_id: Str, kind: Kind, count: Int) {
  claim every id: PaperId {
    held.get(id)
      == if id.kind_id == kind_id and 1 <= id.ordinal <= count {
        some(kind)
      } else {
        (old held).get(id)
      }
  }

  for ordinal in 1..=count { held[PaperId { kind_id, ordinal }] = kind }
}

// What the customer calls each document that a specialist has recognized, earliest first.
pub fn own_names(folder: Folder) -> List<OwnName> {
  claim every own: OwnName {
    result.count(other => other == own) == times_recognized(folder, own)
  }

  claim every id: Text {
    result.count(own => own.kind_id == id)
      == folder.descriptions.values().count(it => it.verdict == :counts_as(id))
  }

  folder.descriptions.values().filter_map(description => {
    :counts_as(kind_id) = description.verdict else return none
    OwnName { kind_id, title: description.wording.title }
  })
}

// ## What the claims mean

pub spec fn holds(folder: Folder, id: PaperId, kinds: Kinds) -> Bool {
  1 <= id.ordinal <= papers_that_count(folder, id.kind_id, kinds)
}

pub spec fn papers_that_count(folder: Folder, kind_id: Text, kinds: Kinds) -> Int {
  kind = kinds.get(kind_id) else return 0
  ticked: Int = folder.ticked.get(kind_id) else 0
  described = folder.descriptions.values().count(it => it.verdict == :counts_as(kind_id))
  if kind.counts_each { max(ticked, described) } else { min(1, ticked + described) }
}

pub spec fn times_recognized(folder: Folder, own: OwnName) -> Int {
  folder.descriptions.values()
    .count(it => it.wording.title == own.title and it.verdict == :counts_as(own.kind_id))
}
