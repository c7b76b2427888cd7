// The lists that a customer has been sent. It opens at the newest.
import icons { Icon }
import ./layout { Shell }
import ./letter { LetterLine, LetterSheet, PrintButton }
import ../../src/lists

view ListsScreen(number: Int? = none) at "/lists" in Shell {
  live letters = await Server.lists.mine()
  live shown = @letters.first_where(letter => letter.number == number) else @letters.first()

  <title>"Your list"</title>
  <header class="screen-only">
    <h1>"Your list"</h1>
    if @shown is not none { <PrintButton/> }
  </header>
  if @shown is some(shown) {
    <div class="with-aside">
      <LetterSheet letter={shown}/>
      <section class="stack screen-only">
        <h2>"Lists sent to you"</h2>
        <ul class="list">
          for letter in @letters {
            <LetterLine letter={letter}>
              <a
                href="/lists?number={letter.number}"
                aria-current={if letter.number == shown.number { "true" }}
              >
                "List {letter.number}"
              </a>
            </LetterLine>
          }
        </ul>
      </section>
    </div>
  } else {
    <div class="empty">
      <Icon name={icons.mail}/>
      <h2>"No list yet"</h2>
      <p>
        "Once you've told us which papers you have and asked for your list, a clerk will send it here."
      </p>
      <a class="button" href="/inquiry">"Go to your papers"</a>
    </div>
  }
}
