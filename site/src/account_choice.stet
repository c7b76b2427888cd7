// The part of a customer's screen where they choose a type of account.
import ../../src/inquiry { OwnInquiry }
import ./proof_parts { ProofBadges }

pub view AccountChoice(mine: OwnInquiry) {
  // While their choice is off offer, none is marked, so that they can settle on the first too.
  live saved_id = if mine.withdrawn is none { some(mine.advice.account.type_id) } else { none }
  live pending_id = Server.inquiry.choose.pending.last()?.args.type_id
  live chosen_id = if @pending_id is none { @saved_id } else { @pending_id }

  <fieldset class="accounts">
    <legend>"The account that you want"</legend>
    if mine.withdrawn is some(name) {
      <p class="alert warning">
        "{name} is no longer on offer. Your answer is for {mine.advice.account.name} until it returns or you choose again."
      </p>
    }
    <div class="choices">
      for offer in mine.offers {
        account_type = offer.account_type
        <label class="choice">
          <input
            type="radio"
            name="account"
            aria-label={account_type.name}
            checked={@chosen_id == offer.id}
            on.change={Server.inquiry.choose(offer.id)}
          />
          <span class="described">
            <b>{account_type.name}</b>
            if not account_type.description.is_blank() { <small>{account_type.description}</small> }
            <span><small>"Needs "</small><ProofBadges accepted={account_type.needs}/></span>
          </span>
        </label>
      }
    </div>
  </fieldset>
}
