// Scenes about how many papers of a kind count.
import server/scenarios { TestClient }
import ./descriptions { describe }
import ./desk { asking }
import ./inquiry { set_ticks }
import ./main { play }
import ./referrals { recognize_next }
import ./rulebook { open_rulebook }

with scenarios

pub fn describe_as(customer: TestClient, specialist: TestClient, kind_name: Str, titles: [Str]) {
  for title in titles {
    describe(customer, title)
    recognize_next(specialist, kind_name)
  }
}

// The kind that today's answer gives for identity, address and income.
fn to_bring(customer: TestClient) -> List<Text> {
  advice = customer.send(Server.inquiry.mine()).advice
  Proof.all.map(proof => if advice.get(proof) is :bring(paper) { paper.name } else { "Missing" })
}

pub const two_letters: [Str] = ["Housing benefit letter", "Child benefit letter"]

test "two letters that are recognized as one kind are two proofs" {
  play(() => {
    (sam, cy) = (open_rulebook(), asking("cy", ["Passport"]))
    describe_as(cy, sam, "Benefits letter", two_letters)
    expect to_bring(cy) == ["Passport", "Benefits letter", "Benefits letter"]

    before = cy.send(Server.inquiry.mine()).advice
    set_ticks(cy, ["Benefits letter"])
    expect cy.send(Server.inquiry.mine()).advice == before
  })
}
