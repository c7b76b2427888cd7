// The staff's screen of what the bank accepts, with a tab for kinds and one for types.
import icons { Icon }
import widgets/tabs
import ../../src/account
import ../../src/offers
import ../../src/rulebook
import ./layout { Shell }
import ./rulebook_tables { KindTable, TypeTable }

table Part | label: Str {
  kinds    | "Kinds of document"
  types    | "Types of account"
}

view RulebookScreen(edit part: Part = :kinds) at "/rulebook" in Shell {
  live entries = await Server.rulebook.entries()
  live types = await Server.offers.entries()
  live me = await Server.account.me()

  <title>"Rulebook"</title>
  <header>
    <hgroup>
      <h1>"Rulebook"</h1>
      <p>"What the bank accepts each kind of document as, and what each type of account needs."</p>
    </hgroup>
    if @me.allowed.has(:rule) {
      match @part {
        :kinds => <a class="button primary" href="/rulebook/new">
          <Icon name={icons.plus}/>"Add a kind"
        </a>
        :types => <a class="button primary" href="/rulebook/types/new">
          <Icon name={icons.plus}/>"Add a type"
        </a>
      }
    }
  </header>
  <tabs.Tabs
    id="parts"
    aria-label="Rulebook"
    items={Part.all}
    selected={@part}
    on.select={@part = value}
  >
    view label(each_part) { {each_part.label} }
  </tabs.Tabs>
  <tabs.Panel id="parts">
    if @part is :types {
      <TypeTable types={@types} kinds={@entries}/>
    } else if @entries.is_empty() {
      <EmptyRulebook may_rule={@me.allowed.has(:rule)}/>
    } else {
      <KindTable entries={@entries}/>
    }
  </tabs.Panel>
}

view EmptyRulebook(may_rule: Bool) {
  <div class="empty">
    <Icon name={icons.book_open}/>
    <h2>"The rulebook is empty"</h2>
    if may_rule {
      <p>
        "Customers have nothing to tick yet. Add kinds one at a time, or start from common ones and check each ruling against the bank's policy."
      </p>
      <button on.click={await Server.rulebook.add_common()}>"Start from common documents"</button>
    } else {
      <p>"A specialist hasn't added any kinds of document yet."</p>
    }
  </div>
}
