// The part of a customer's screen for documents that aren't on the checklist.
import calls
import editing { Draft }
import icons { Icon }
import widgets/dialog
import ../../share/unlisted { Wording, max_descriptions }
import ../../src/descriptions { Described }
import ../../src/inquiry { ChecklistItem }
import ./description_parts { DescriptionCard }
import ./layout { Field }

pub view OwnDescriptions(
  all: List<Described>,
  checklist: List<ChecklistItem>,
  not_taken: Set<Text>,
) {
  var is_adding = false

  <section id="unlisted" class="stack">
    <hgroup>
      <h2>"Have something that isn't listed?"</h2>
      <p>"Tell us about it in your own words, and a specialist will say what it can prove."</p>
    </hgroup>
    for described in all {
      <OwnDescription described={described} checklist={checklist} not_taken={not_taken}/>
    }
    if @is_adding {
      <NewDescriptionForm on.close={@is_adding = false}/>
    } else if all.size < max_descriptions {
      <div>
        <button on.click={@is_adding = true}><Icon name={icons.plus}/>"Describe a document"</button>
      </div>
    } else {
      <p class="muted">
        "You can describe up to {max_descriptions} documents. Remove one to add another."
      </p>
    }
  </section>
}

view OwnDescription(described: Described, checklist: List<ChecklistItem>, not_taken: Set<Text>) {
  live its_item = checklist.first_where(item => described.verdict == :counts_as(item.id))
  live title = described.wording.title
  live decision = calls.deciding_on(described)
  var is_editing = false

  if @is_editing {
    <DescriptionEditor described={described} on.close={@is_editing = false}/>
  } else {
    <DescriptionCard described={described} not_taken={not_taken}>
      if @its_item is some(item) and item.is_ticked and item.kind.counts_each {
        <p class="verdict">
          "This isn't added to the number that you ticked. Include it under “How many separate papers?”, if you haven't already."
        </p>
      }
      <div class="row">
        verb = if described.verdict is :unclear(_) { "Answer" } else { "Edit" }
        <button class="small" aria-label="{verb} {@title}" on.click={@is_editing = true}>
          {verb}
        </button>
        <button
          class="small ghost"
          aria-label="Remove {@title}"
          on.click={
            if await dialog.confirm("Remove “{@title}”?", accept: "Remove", is_destructive: true) {
              await Server.descriptions.remove(@decision.seen)
            }
          }
        >
          "Remove"
        </button>
      </div>
    </DescriptionCard>
  }
}

view NewDescriptionForm(on.close) {
  var draft = Draft<Wording>.blank()

  <form
    class="card"
    edits={edit @draft}
    key={1}
    data-never-store=""
    on.submit={
      await Server.descriptions.add(form)
      on.close()
    }
  >
    <WordingFields wording={edit @draft} on.cancel={on.close()}/>
  </form>
}

view DescriptionEditor(described: Described, on.close) {
  var draft = Draft.of(described.wording)

  <form
    class="card"
    edits={edit @draft}
    key={described.number}
    data-never-store=""
    on.submit={
      await Server.descriptions.reword(described.number, form)
      on.close()
    }
  >
    if described.verdict is :unclear(question) {
      <p class="verdict">
        <b>"The specialist asks: "</b>{question}" Add your answer to the description."
      </p>
    } else if described.verdict.is_settled() {
      <p class="verdict">
        "If you change this, it won't count until the specialist has looked again."
      </p>
    }
    <WordingFields wording={edit @draft} on.cancel={on.close()}/>
  </form>
}

// Both forms stay off the device, which may be a shared one, in case a number is typed by mistake.
view WordingFields(edit wording: Draft<Wording>, on.cancel) {
  <p class="muted">
    "Don't describe a document that you've ticked. If you're unsure, untick it and describe it here."
  </p>
  <Field
    label="What is it called?"
    value={edit @wording.title}
    dir="auto"
    required
    autofocus
    autocomplete="off"
  />
  <div>
    <label>
      "Who issued it, and what does it show?"
      <textarea value={edit @wording.details} dir="auto" rows="3" required></textarea>
    </label>
  </div>
  <p class="muted">
    "Say if it has a photo, an address or an amount. Don't copy any numbers from it."
  </p>
  <footer>
    <button class="primary">"Send to the specialist"</button>
    <button type="button" on.click={on.cancel()}>"Cancel"</button>
  </footer>
}
