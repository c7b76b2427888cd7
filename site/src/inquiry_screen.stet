// A customer's screen: what they hold on one side, and what that comes to on the other.
import ../../share/papers { Group }
import ../../src/inquiry { ChecklistItem, OwnInquiry }
import ./account_choice { AccountChoice }
import ./answers { Answers, OtherAccounts }
import ./layout { Shell }
import ./next_step { NextStep }
import ./own_descriptions { OwnDescriptions }
import ./proof_parts { NotTaken, ProofBadges, Seal }

view InquiryScreen() at "/inquiry" in Shell {
  live mine = await Server.inquiry.mine()

  <title>"Your papers"</title>
  <hgroup>
    <h1>"Which papers do you have?"</h1>
    <p>
      "Each proof that your account needs has to come from a different document. Tick all that you hold, and we'll find the best way to use them. We never ask for their numbers. "
      <a href="#unlisted">"Can't find yours?"</a>
    </p>
  </hgroup>
  for described in @mine.descriptions if described.verdict is :unclear(_) {
    <p class="alert warning">
      <span>
        "The specialist has a question about “{described.wording.title}”. "
        <a href="#unlisted">"Read it"</a>
      </span>
    </p>
  }
  <div class="with-aside">
    <div class="stack roomy">
      <AccountChoice mine={@mine}/>
      <Checklist items={@mine.checklist} not_taken={@mine.account_type.not_taken}/>
      <OwnDescriptions
        all={@mine.descriptions}
        checklist={@mine.checklist}
        not_taken={@mine.account_type.not_taken}
      />
    </div>
    <aside id="answer" class="card stack" aria-label="Your answer">
      <div class="stack answer"><AnswerSoFar mine={@mine}/></div>
      if @mine.has_begun { <NextStep mine={@mine}/> }
    </aside>
  </div>
  <a class="tally" href="#answer">
    for proof in @mine.advice.proofs() {
      <Seal proof={proof} is_covered={@mine.advice.covers(proof)}/>
    }
    "See your answer"
  </a>
}

view Checklist(items: List<ChecklistItem>, not_taken: Set<Text>) {
  if items.is_empty() {
    <p class="empty">"The bank hasn't listed any documents yet."</p>
  }
  for group in Group.all if items.any(item => item.kind.group == group) {
    <fieldset class="checklist">
      <legend>{group.label}</legend>
      <div class="choices">
        for item in items if item.kind.group == group {
          <ChecklistBox item={item} is_taken={not not_taken.has(item.id)}/>
        }
      </div>
    </fieldset>
  }
}

view ChecklistBox(item: ChecklistItem, is_taken: Bool) {
  // The tick shows at once, and goes back if the server refuses it.
  live is_ticked = Server.inquiry.tick.pending_for(item.id)?.is_ticked else item.is_ticked
  live count = Server.inquiry.set_count.pending_for(item.id)?.count else item.count

  <div class="tile">
    <label class="choice">
      <input
        type="checkbox"
        aria-label={item.kind.name}
        checked={@is_ticked}
        on.change={Server.inquiry.tick(item.id, checked)}
      />
      <span class="described">
        <b>{item.kind.name}</b>
        if not item.kind.condition.is_blank() { <small>{item.kind.condition}</small> }
        if is_taken { <ProofBadges accepted={item.kind.accepted}/> } else { <NotTaken/> }
      </span>
    </label>
    if @is_ticked and item.kind.counts_each {
      <label class="how-many">
        "How many separate papers?"
        <select
          aria-label="How many separate papers? {item.kind.name}"
          value={@count}
          on.change={Server.inquiry.set_count(item.id, value)}
        >
          <option value="1">"One"</option>
          <option value="2">"Two"</option>
          <option value="3">"Three"</option>
        </select>
      </label>
    }
  </div>
}

view AnswerSoFar(mine: OwnInquiry) {
  if mine.has_begun {
    <hgroup role="status">
      <h2 class.complete={mine.advice.is_complete()}>{answers.headline(mine.advice)}</h2>
      <p>"For {mine.advice.account.name}"</p>
    </hgroup>
    <Answers
      advice={mine.advice}
      own_names={mine.own_names}
      awaits_verdict={mine.is_held_back}
      is_brief={true}
    />
    <OtherAccounts others={mine.others}>
      view button(other) {
        <button on.click={await Server.inquiry.choose(other.advice.account.type_id)}>
          "Switch to {other.advice.account.name}"
        </button>
      }
    </OtherAccounts>
  } else {
    <hgroup role="status">
      <h2>"Tick a document to begin"</h2>
      <p>"For {mine.advice.account.name}"</p>
    </hgroup>
    <ul class="answers">
      for proof in mine.advice.proofs() {
        <li class="gap proof-{proof.name}">
          <Seal proof={proof} is_covered={false}/>
          <div><h3>{proof.label}</h3><p class="muted">{proof.question}</p></div>
        </li>
      }
    </ul>
  }
}
