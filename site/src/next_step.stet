// What happens next in a customer's inquiry, and the button that asks for a list.
import ../../src/inquiry { OwnInquiry }

pub view NextStep(mine: OwnInquiry) {
  <div class="stack next-step">
    if mine.is_out_of_date {
      <p class="warning">"Your last list is out of date."</p>
    }
    if mine.is_held_back {
      <p class="muted">"A document that you described may still fill a gap."</p>
    }
    match mine.tray {
      some(:to_send) => <p role="status">
        "A clerk will send your list, and we'll email you when it's here."
      </p>
      some(:waiting) => <p role="status">
        if mine.descriptions.any(described => described.verdict is :unclear(_)) {
          "Answer the specialist's question, so that a clerk can send your list."
        } else {
          "A clerk will send your list once the specialist has ruled on it."
        }
      </p>
      some(:sent) => <a class="button primary" href="/lists">"Read your list"</a>
      none | some(:closed) => {
        if mine.tray is not none {
          <p>"The desk has closed your inquiry. You can ask again."</p>
        }
        <button class="primary" on.click={await Server.inquiry.ask_for_list()}>
          "Ask for my list"
        </button>
        <small class="muted">
          "A clerk will look this over, and send you a list of what to bring."
        </small>
      }
    }
  </div>
}
