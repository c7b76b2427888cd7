// A list that has been sent, laid out as a letter to print or to show at the branch.
import icons { Icon }
import locale
import ../../src/lists { Letter }
import ./answers { Answers, OtherAccounts }

pub view LetterSheet(letter: Letter) {
  live gaps = letter.advice.gaps().map(proof => Text(proof.name))

  <article class="letter">
    <header>
      <hgroup>
        <h2>"What to bring"</h2>
        <p>"For {letter.customer}, to open {letter.advice.account.name}"</p>
      </hgroup>
      <span class="stamp" class.complete={@gaps.is_empty()}>{answers.headline(letter.advice)}</span>
    </header>
    <p class="summary">
      if @gaps.is_empty() {
        "Bring {these_documents(letter.advice.proofs().size)} to the branch."
      } else {
        "You still need proof of {locale.list(@gaps)}. Here is what counts so far, and what would complete it."
      }
    </p>
    <Answers advice={letter.advice} own_names={letter.own_names}/>
    <OtherAccounts others={letter.others}/>
    if not letter.note.is_blank() {
      <p class="verdict written"><b>"From {letter.clerk}: "</b>{letter.note}</p>
    }
    <footer>
      "List {letter.number}, sent by {letter.clerk} on {locale.date_time(letter.sent_at)}"
    </footer>
  </article>
}

table these_documents(count: Int) -> Str {
  1    => "this document"
  2    => "these two documents"
  else => "these three documents"
}

pub view PrintButton() {
  <button class="screen-only" on.click={Window.print()}><Icon name={icons.printer}/>"Print"</button>
}

// A line in a list of letters. `children` is the link or the button that opens it.
pub view LetterLine(letter: Letter, children: view()) {
  <li class="sent-list">
    <div>
      children()
      <small>{letter.advice.account.name}</small>
      <small>"{locale.date_time(letter.sent_at)}, from {letter.clerk}"</small>
    </div>
    <span class="muted">{answers.tally(letter.advice)}</span>
  </li>
}
