// One customer's inquiry, as a clerk sees it.
import locale
import ../../src/desk { Inquiry }
import ./answers { Answers }
import ./description_parts { DescriptionCard }
import ./desk_screen { tray_label }
import ./layout { BackLink, Shell }
import ./proof_parts { ProofBadges }

view DeskInquiryScreen(customer_id: Text) at "/desk/{customer_id}" in Shell {
  live inquiry = await Server.desk.one(customer_id)

  <title>{@inquiry.name}</title>
  <BackLink href="/desk">"Inquiry desk"</BackLink>
  <header>
    <hgroup>
      <h1>{@inquiry.name}</h1>
      <p>
        "Asked on {locale.date_time(@inquiry.asked_at)} "
        <span class="badge">{tray_label(@inquiry.tray)}</span>
      </p>
    </hgroup>
  </header>
  <div class="with-aside">
    <div class="stack roomy">
      <Holdings inquiry={@inquiry}/>
    </div>
    <aside class="card stack answer" aria-label="The list to send">
      <h2 class.complete={@inquiry.advice.is_complete()}>{answers.tally(@inquiry.advice)}</h2>
      <Answers advice={@inquiry.advice} awaits_verdict={@inquiry.awaits_verdict} is_brief={true}/>
    </aside>
  </div>
}

view Holdings(inquiry: Inquiry) {
  <section class="stack">
    <h2>"What they hold"</h2>
    if inquiry.held.is_empty() { <p class="muted">"Nothing that the rulebook has."</p> }
    <ul class="list">
      for entry in inquiry.held {
        <li><div>{entry.kind.name}</div><ProofBadges accepted={entry.kind.accepted}/></li>
      }
    </ul>
  </section>
  if not inquiry.descriptions.is_empty() {
    <section class="stack">
      <h2>"What they described"</h2>
      for described in inquiry.descriptions { <DescriptionCard described={described}/> }
    </section>
  }
}
