// Documents that newcomers often hold, to start an empty rulebook from. The rulings are typical
// ones and no bank's policy, so the specialist is asked to review them.
import ../share/account_types { AccountType }
import ../share/papers { Accepted, Group, Kind, RulebookName, Proof, Remark }

pub const common_kinds: List<Kind> = [
  kind("Passport", :personal, [:identity], "In date, from any country"),
  kind("National ID card", :personal, [:identity], "In date, with a photo"),
  kind("Residence permit", :personal, [:identity, :address], "In date, with your current address"),
  kind("Driving license", :personal, [:identity, :address], "In date, with your current address"),
  kind("Refugee travel document", :personal, [:identity], "In date"),
  kind("Student card", :personal, [], ""),
  kind("Tenancy agreement", :home, [:address], "Signed, and still running"),
  kind("Utility bill", :home, [:address], "From the last three months"),
  kind("Letter from a hostel or shelter", :home, [:address], "On its own letterhead"),
  kind("Mobile phone bill", :home, [], ""),
  kind("Payslip", :money, [:income], "From the last three months"),
  kind("Employment contract", :money, [:address, :income], "Signed by you and your employer"),
  kind(
    "Bank statement",
    :money,
    [:address, :income],
    "From the last three months",
    counts_each: true,
  ),
  kind("Benefits letter", :money, [:address, :income], "From the last year", counts_each: true),
  kind("Scholarship letter", :other, [:income], "For this academic year"),
  kind("Tax notice", :other, [:address, :income], "From the last year"),
]

pub const basic_account = AccountType {
  name: "Basic account",
  description: "A simple account for receiving money and paying bills.",
  needs: Accepted { identity: true, address: true },
}

fn kind(
  name: RulebookName,
  group: Group,
  proofs: [Proof],
  condition: Remark,
  counts_each: Bool = false,
) -> Kind {
  accepted = Accepted {
    identity: proofs.has(:identity),
    address: proofs.has(:address),
    income: proofs.has(:income),
  }

  Kind { name, group, accepted, condition, counts_each }
}
