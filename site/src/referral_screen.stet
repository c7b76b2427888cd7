// One described document, and the four things that a specialist can say about it.
import calls { Seen }
import editing { Draft }
import router
import text_search
import widgets/combobox
import widgets/tabs
import widgets/toasts
import ../../share/papers { Kind }
import ../../src/referrals { Referral }
import ../../src/rulebook { Entry }
import ./description_parts { DescriptionCard }
import ./kind_screens { KindFields }
import ./layout { BackLink, Shell }

table Choice | label: Str {
  known      | "A kind we know"
  new        | "A new kind"
  ask        | "Ask for more"
  decline    | "Don't accept it"
}

view ReferralScreen(
  customer_id: Text,
  number: Int,
) at "/referrals/{customer_id}/{number}" in Shell {
  live referral = await Server.referrals.one(customer_id, number)
  live entries = await Server.rulebook.entries()
  live decision = calls.deciding_on(@referral)
  var choice = Choice.known

  <title>"Rule on a document"</title>
  <BackLink href="/referrals">"Unfamiliar documents"</BackLink>
  <h1>"What is this document?"</h1>
  <div class="with-aside first">
    // A specialist isn't told which account the customer wants.
    <DescriptionCard described={@referral.described} not_taken={Set()}>
      if @referral.ruled_by is some(name) {
        <small class="muted">"Ruled on by {name}. A new ruling replaces this one."</small>
      }
    </DescriptionCard>
    <div class="card stack">
      <tabs.Tabs
        id="rulings"
        aria-label="Your ruling"
        items={Choice.all}
        selected={@choice}
        on.select={@choice = value}
      >
        view label(option) { {option.label} }
      </tabs.Tabs>
      <tabs.Panel id="rulings">
        // Each form stays drawn, so that it keeps what was typed while another is looked at.
        <div hidden={@choice is not :known}>
          <KnownKindForm seen={@decision.seen} entries={@entries}/>
        </div>
        <div hidden={@choice is not :new}><NewKindForm seen={@decision.seen}/></div>
        <div hidden={@choice is not :ask}><QuestionForm seen={@decision.seen}/></div>
        <div hidden={@choice is not :decline}><DeclineForm seen={@decision.seen}/></div>
      </tabs.Panel>
    </div>
  </div>
}

fn back_to_queue() {
  toasts.show("The customer can see your answer.", kind: :success)
  router.push("/referrals")
}

view KnownKindForm(seen: Seen<Referral>, entries: List<Entry>) {
  var typed = ""
  live options =
    entries.map(option_for).filter(option => text_search.contains(option.label, @typed))

  <form
    on.submit={
      await Server.referrals.recognize(seen, form)
      back_to_queue()
    }
  >
    <div>
      <label>
        "It counts as"
        <combobox.SearchableSelect
          name="kind_id"
          options={@options}
          on.search={@typed = value}
          placeholder="Search the rulebook"
          required
        />
      </label>
    </div>
    <p class="muted">
      "It follows that kind's ruling from now on. If the customer has ticked that kind too, this is taken to be a paper that they ticked."
    </p>
    <footer><button class="primary">"Recognize it"</button></footer>
  </form>
}

fn option_for(entry: Entry) -> combobox.Option {
  proofs = entry.kind.accepted.proofs().map(proof => proof.name)
  accepted_as = if proofs.is_empty() { "not accepted" } else { proofs.join(", ") }
  combobox.Option { value: entry.id, label: "{entry.kind.name} ({accepted_as})" }
}

view NewKindForm(seen: Seen<Referral>) {
  var draft = Draft<Kind>.blank()

  <form
    edits={edit @draft}
    key={1}
    on.submit={
      await Server.referrals.recognize_as_new(seen, form)
      back_to_queue()
    }
  >
    <KindFields kind={edit @draft}/>
    <footer><button class="primary">"Add it and recognize it"</button></footer>
  </form>
}

view QuestionForm(seen: Seen<Referral>) {
  <form
    on.submit={
      await Server.referrals.ask(seen, form)
      back_to_queue()
    }
  >
    <div>
      <label>
        "What do you need to know?" <textarea name="question" rows="3" required></textarea>
      </label>
    </div>
    <footer><button class="primary">"Ask the customer"</button></footer>
  </form>
}

view DeclineForm(seen: Seen<Referral>) {
  <form
    on.submit={
      await Server.referrals.decline(seen, form)
      back_to_queue()
    }
  >
    <div>
      <label>"Tell the customer why" <textarea name="reason" rows="3" required></textarea></label>
    </div>
    <footer><button class="primary">"Decline it"</button></footer>
  </form>
}
