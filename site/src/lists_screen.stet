// The lists that a customer has been sent. It opens at the newest.
import icons { Icon }
import ./layout { Shell }
import ./letter { LetterLine, LetterSheet, PrintButton }
import ../../src/lists { OwnLetters }

view ListsScreen(number: Int? = none) at "/lists" in Shell {
  live mine = await Server.lists.mine()
  live letters = @mine.letters
  live shown = @letters.first_where(letter => letter.number == number) else @letters.first()

  <title>"Your list"</title>
  <header class="screen-only">
    <h1>"Your list"</h1>
    if @shown is not none { <PrintButton/> }
  </header>
  if @shown is some(shown) {
    <Warning mine={@mine} number={shown.number}/>
    <div class="with-aside">
      <LetterSheet letter={shown}/>
      <section class="stack screen-only">
        <h2>"Lists sent to you"</h2>
        <ul class="list">
          for letter in @letters {
            <LetterLine letter={letter}>
              <a
                href="/lists?number={letter.number}"
                aria-current={if letter.number == shown.number { "true" }}
              >
                "List {letter.number}"
              </a>
            </LetterLine>
          }
        </ul>
      </section>
    </div>
  } else {
    <div class="empty">
      <Icon name={icons.mail}/>
      <h2>"No list yet"</h2>
      <p>
        "Once you've told us which papers you have and asked for your list, a clerk will send it here."
      </p>
      <a class="button" href="/inquiry">"Go to your papers"</a>
    </div>
  }
}

// This is printed too, so that nobody takes an old list to the branch unawares.
view Warning(mine: OwnLetters, number: Int) {
  if number < mine.letters.size {
    <p class="alert warning">
      <span>"A newer list has replaced this one. " <a href="/lists">"Read the newest"</a></span>
    </p>
  } else if mine.is_out_of_date {
    <p class="alert warning">
      <span>
        "This list is out of date, because your documents, your choice of account or the bank's rules have changed. "
        if not mine.is_closed { "A clerk will send you a new one. " }
        <a href="/inquiry">"See today's answer"</a>
      </span>
    </p>
  }
}
