// Fills in the rulebook's forms in generated ways. Their fields are found by their labels, so one
// that's added later is tried too.
import test_tabs { BrowserTab, css }
import server/scenarios { TestClient }
import ../share/account_types { first_type_id }
import ./helpers { open_rulebook }
import ./main { play }
import ./offers
import ./rulebook

with scenarios

type Form = new_kind | saved_kind | new_type | saved_type

table Words  | text: Str {
  whole_name | "Passport"
  other_name | "Driving license"
  half_name  | "Pass"
  unknown    | "Library card"
  spaces     | "  "
  nothing    | ""
}

// A field or a box, by its place among those of its sort.
type Place = Int where 0 <= it < 4

type Step =
  | enter(Place, Words)
  | paste(Place, Words)
  | pick
  | escape
  | unpick
  | tick(Place)
  | reload

type Steps = List<Step> where it.size <= 8

// The form that's saved is the first type's, or the newest kind's.
fn address(staff: TestClient, form: Form) -> Text {
  match form {
    :new_kind => "/rulebook/new"
    :new_type => "/rulebook/types/new"
    :saved_kind | :saved_type => saved_address(staff, form)
  }
}

fn saved_address(staff: TestClient, form: Form) -> Text {
  match form {
    :new_kind | :saved_kind =>
      "/rulebook/{staff.send(Server.rulebook.entries()).last()?.id else ""}"
    :new_type => "/rulebook/types/{staff.send(Server.offers.entries()).last()?.id else ""}"
    :saved_type => "/rulebook/types/{first_type_id}"
  }
}

fn take_step(tab: BrowserTab, fields: [Text], step: Step) {
  boxes = tab.texts(css("form label:has([type=checkbox]:enabled)"))
  match step {
    :enter(at, words) => tab.type(fields[at % fields.size], words.text)
    :paste(at, words) => tab.paste(fields[at % fields.size], words.text)
    :pick => if tab.texts(css("[role=option]")).first() is some(name) {
      tab.click(css("[role=option]", text: name))
    }
    :escape => tab.press("escape")
    :unpick => if tab.count(css(".chip")) > 0 { tab.click(css(".chip:first-child .chip-remove")) }
    :tick(at) => tab.press_in(boxes[at % boxes.size], "space")
    :reload => tab.reload()
  }
}

// All that someone would take the form to hold.
fn reading(tab: BrowserTab, fields: [Text]) -> List<Text> {
  fields.map(field => "{field}: {tab.value(field).trim()}")
    + tab.texts(css(".chip, form label:has([type=checkbox]:checked)"))
}

test "a form that says that it's saved has left out nothing that was entered in it" (
  form: Form,
  steps: Steps,
) with test_tabs {
  set_time_limit(3m)
  play(() => {
    sam = open_rulebook()
    tab = sam.open_tab(address(sam, form))
    fields = tab.texts(css("form label:is([for], :has(input:not([type=checkbox]), textarea))"))
    tab.type("Name", "Example")
    for step in steps { take_step(tab, fields, step) }

    (entered, before) = (reading(tab, fields), rulebook_now(sam))
    tab.press_in(css("form button.primary"), "enter")
    if tab.count(css(".toast")) > 0 {
      expect reading(sam.open_tab(saved_address(sam, form)), fields) == entered
    } else {
      expect tab.count(css(".field-error")) > 0 and rulebook_now(sam) == before

      // Only a name is required, so no other field stops the form unless something is in it.
      [stopped_at] = fields.filter(field => tab.is_focused(field)) else never
      expect stopped_at == "Name" or not tab.value(stopped_at).is_blank()
    }
  })
}

fn rulebook_now(staff: TestClient) -> (List<rulebook.Entry>, List<offers.TypeEntry>) {
  (staff.send(Server.rulebook.entries()), staff.send(Server.offers.entries()))
}
