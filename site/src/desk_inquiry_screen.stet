// One customer's inquiry, as a clerk sees it.
import calls
import locale
import router
import widgets/dialog
import widgets/toasts
import ../../share/papers { Proof }
import ../../src/desk { HeldPaper, Inquiry, Ticket }
import ../../src/lists { Letter }
import ./answers { Answers, OtherAccounts }
import ./description_parts { DescriptionCard }
import ./desk_screen { tray_label }
import ./diagram { Diagram, Drawn }
import ./layout { BackLink, Shell }
import ./letter { LetterLine, LetterSheet, PrintButton }

view DeskInquiryScreen(customer_id: Text) at "/desk/{customer_id}" in Shell {
  live inquiry = await Server.desk.one(customer_id)

  <title>{@inquiry.name}</title>
  <BackLink href="/desk">"Inquiry desk"</BackLink>
  <header>
    <hgroup>
      <h1>{@inquiry.name}</h1>
      <p>
        "Asked on {locale.date_time(@inquiry.ticket.asked_at)} "
        <span class="badge">{tray_label(@inquiry.ticket.tray)}</span>
      </p>
    </hgroup>
    <CloseButton ticket={@inquiry.ticket}/>
  </header>
  if @inquiry.is_out_of_date {
    <p class="alert warning">
      "Their last list is out of date, because a ruling, their documents or their choice of account has changed."
    </p>
  }
  <div class="with-aside">
    <div class="stack roomy">
      <Holdings inquiry={@inquiry}/>
      if not @inquiry.letters.is_empty() {
        <SentLists letters={@inquiry.letters} is_out_of_date={@inquiry.is_out_of_date}/>
      }
    </div>
    <ListToSend inquiry={@inquiry}/>
  </div>
}

view CloseButton(ticket: Ticket) {
  live decision = calls.deciding_on(ticket)

  if ticket.tray is not :closed {
    <button
      on.click={
        detail = "Do this once their account is open, or if they no longer need a list. They keep the lists that they were sent."
        if await dialog.confirm("Close this inquiry?", detail: detail, accept: "Close it") {
          await Server.desk.close(@decision.seen)
          router.push("/desk")
        }
      }
    >
      "Close the inquiry"
    </button>
  }
}

view Holdings(inquiry: Inquiry) {
  <section class="stack">
    <h2>"What they hold"</h2>
    if inquiry.held.is_empty() {
      <p class="muted">"Nothing that the rulebook has."</p>
    } else {
      <Diagram
        documents={inquiry.held.map(held => drawn(held, inquiry))}
        proofs={inquiry.proposal.advice.proofs()}
      />
      <small class="muted">"A dotted line shows what else a document is accepted as."</small>
    }
  </section>
  if not inquiry.descriptions.is_empty() {
    <section class="stack">
      <h2>"What they described"</h2>
      for described in inquiry.descriptions {
        <DescriptionCard described={described} not_taken={inquiry.not_taken}/>
      }
    </section>
  }
}

fn drawn(held: HeldPaper, inquiry: Inquiry) -> Drawn {
  (advice, is_taken) = (inquiry.proposal.advice, not inquiry.not_taken.has(held.id.kind_id))
  used_for =
    Proof.all.first_where(proof => advice.get(proof) is :bring(paper) and paper.id() == held.id)
  name = answers.paper_label(held.kind.name, held.id.ordinal)
  Drawn { name, accepted: held.kind.accepted, used_for, is_taken }
}

view ListToSend(inquiry: Inquiry) {
  live advice = inquiry.proposal.advice
  live decision = calls.deciding_on(inquiry.proposal)

  <aside class="card stack answer" aria-label="The list to send">
    <hgroup>
      <h2 class.complete={@advice.is_complete()}>{answers.tally(@advice)}</h2>
      <p>"For {@advice.account.name}"</p>
    </hgroup>
    <Answers
      advice={@advice}
      own_names={inquiry.proposal.own_names}
      awaits_verdict={inquiry.is_held_back}
      is_brief={true}
    />
    <OtherAccounts others={inquiry.proposal.others}/>
    if inquiry.ticket.tray is :closed {
      <p class="next-step">
        "This inquiry is closed. It opens again if the customer asks for a list."
      </p>
    } else if inquiry.is_held_back {
      <p class="next-step">
        "A document that they described might fill a gap, so the list waits for its ruling."
      </p>
    } else {
      <form
        class="next-step"
        on.submit={
          await Server.lists.send(@decision.seen, form)
          toasts.show("The list has been sent to {inquiry.name}.", kind: :success)
          router.push("/desk")
        }
      >
        <div>
          <label>"Add a note, if you like" <textarea name="note" rows="2"></textarea></label>
        </div>
        <button class.primary={inquiry.ticket.tray is :to_send}>
          if inquiry.letters.is_empty() { "Send the list" } else { "Send a new list" }
        </button>
      </form>
    }
  </aside>
}

view SentLists(letters: List<Letter>, is_out_of_date: Bool) {
  var opened: Letter? = none

  <section class="stack">
    <h2>"Lists sent"</h2>
    <ul class="list">
      for letter in letters {
        <LetterLine letter={letter}>
          <button class="link" on.click={@opened = letter}>"List {letter.number}"</button>
        </LetterLine>
      }
    </ul>
  </section>
  if @opened is some(opened) {
    <dialog.Dialog
      class="letter-dialog"
      aria-label="List {opened.number}"
      on.close={@opened = none}
    >
      <div class="row screen-only">
        <PrintButton/>
        <button class="end" on.click={@opened = none}>"Done"</button>
      </div>
      if opened.number < letters.size or is_out_of_date {
        <p class="alert warning">"This list is no longer current."</p>
      }
      <LetterSheet letter={opened}/>
    </dialog.Dialog>
  }
}
