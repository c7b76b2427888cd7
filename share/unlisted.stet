// A customer's description of a document that isn't on the checklist, and the verdict on it.
import unicode

pub const max_descriptions = 10

pub type WithoutNumbers = Text
  where not has_number(it),
    "Please leave out numbers and dates. We only need to know what kind of document it is."

pub type Title = WithoutNumbers
  where not it.is_blank() and it.char_count() <= 80, "Enter a name of up to 80 characters."

pub type Details = WithoutNumbers
  where not it.is_blank() and it.char_count() <= 1_000, "Describe it in up to 1,000 characters."

pub data Wording { title: Title, details: Details }

// Whatever saves a description, neither of its parts seems to have a number.
claim every wording: Wording {
  not has_number(wording.title) and not has_number(wording.details)
}

// Whether there seems to be a document's number in the text. Those are often written in groups or
// mixed with letters, so this counts the digits in each run of words that have any. Four are
// allowed, for a year or the name of a form.
pub fn has_number(text: Str) -> Bool {
  unicode.words(text).map(digit_marks).join("").contains("#####")
}

// A # for each of a word's digits. One with only letters ends a run, and mere punctuation doesn't.
fn digit_marks(word: Str) -> Text {
  chars = word.chars.list()
  digits = chars.count(unicode.is_digit)
  if digits == 0 and chars.any(unicode.is_letter) { " " } else { "#".repeat(digits) }
}

pub type Verdict =
  | waiting
  | unclear(question: Text)   // The specialist needs to know more.
  | answered(question: Text)  // The customer has reworded it since.
  | counts_as(kind_id: Text)
  | declined(reason: Text)

pub fn Verdict.needs_specialist(self) -> Bool { self is :waiting | :answered(_) }
pub fn Verdict.is_settled(self) -> Bool { self is :counts_as(_) | :declined(_) }

// A verdict was about the old wording, so a new one goes back to the specialist.
pub fn Verdict.after_rewording(self) -> Verdict {
  claim result.needs_specialist()

  match self {
    :unclear(question) | :answered(question) => :answered(question)
    else => :waiting
  }
}
