// A customer describes the documents that aren't on the checklist.
import calls { Edit, Seen }
import server/backend { Now, User }
import server/private_rows { Private, Reader }
import ../share/papers { Kind }
import ../share/unlisted { Verdict, Wording, max_descriptions }
import ./access
import ./folders { Folder }
import ./state { Description, State }

// `kind` is the one that it counts as, if the specialist has said so.
pub data Described { key number: Int, wording: Wording, verdict: Verdict, kind: Kind? }

pub fn shown(db: State, number: Int, saved: Description) -> Described {
  kind = if saved.verdict is :counts_as(id) { db.rulings.get(id)?.kind } else { none }
  Described { number, wording: saved.wording, verdict: saved.verdict, kind }
}

pub fn all_shown(db: State, folder: Folder) -> List<Described> {
  folder.descriptions.map((number, saved) => shown(db, number, saved))
}

export mutation add(user: User, edit db: State, now: Now, wording: Wording) {
  numbers = folders.open(db, access.own_reader(user)).descriptions.keys()
  if numbers.size >= max_descriptions {
    fail calls.invalid(
      "You can describe up to {max_descriptions} documents. Remove one to add another."
    )
  }

  number = (numbers.max() else 0) + 1
  db.descriptions.insert((user.id, number), Private(user.id, Description {
    wording,
    written_at: now,
  }))
}

export mutation reword(
  user: User,
  edit db: State,
  now: Now,
  number: Int,
  wording: Edit<Wording>,
) -> Wording {
  // If the customer's form says that it was sent, the specialist has it.
  claim if succeeds {
    any reader: Reader {
      db.descriptions.row((user.id, number))?.read(reader)?.verdict is some(:waiting | :answered(_))
    }
  }

  saved = own_description(db, user, number)
  edited = wording.over(saved.wording)
  if edited != saved.wording {
    reworded = Description {
      wording: edited,
      written_at: now,
      verdict: saved.verdict.after_rewording(),
    }

    db.descriptions.put((user.id, number), Private(user.id, reworded))
  } else if not saved.verdict.needs_specialist() {
    fail calls.invalid("You haven't changed anything, so nothing was sent.")
  }

  edited
}

export mutation remove(user: User, edit db: State, seen: Seen<Described>) {
  number = seen.value.number
  seen.check_unchanged(shown(db, number, own_description(db, user, number)))
  db.descriptions.remove((user.id, number))
}

fn own_description(db: State, user: User, number: Int) -> Description {
  folder = folders.open(db, access.own_reader(user))
  folder.descriptions.get(number) else fail calls.not_found("That description has been removed.")
}
