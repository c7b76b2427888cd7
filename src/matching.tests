const passport = Accepted { identity: true }
const license = Accepted { identity: true, address: true }
const statement = Accepted { address: true, income: true }
const bill = Accepted { address: true }
const payslip = Accepted { income: true }
const anything = Accepted { identity: true, address: true, income: true }

expect best([]) == Assignment {}
expect best([Accepted {}]) == Assignment {}

test "a document that's accepted as everything is still only one proof" {
  expect best([anything]) == Assignment { identity: 0 }
}

test "documents are rearranged, where taking the first that fits would leave a gap" {
  expect best([license, passport]) == Assignment { identity: 1, address: 0 }
  expect best([license, statement, passport]) == Assignment { identity: 2, address: 0, income: 1 }
}

test "identity is covered before address, and address before income" {
  expect best([statement]) == Assignment { address: 0 }
  expect best([payslip, license]) == Assignment { identity: 1, income: 0 }
}

test "of two documents that would do, the first is used" {
  expect best([bill, bill, passport, passport]) == Assignment { identity: 2, address: 0 }
}

test "a preferred document is the identity, unless that would cost a proof" {
  expect best_preferring([passport, license, bill], 1) == Assignment { identity: 1, address: 2 }
  expect best_preferring([passport, license], 1) == Assignment { identity: 0, address: 1 }
  expect best_preferring([passport, bill], 1) == Assignment { identity: 0, address: 1 }
}

test "a preferred document is the identity even if the gap is then in address, and not income" {
  documents = [Accepted { identity: true, income: true }, license]
  expect best_preferring(documents, none) == Assignment { identity: 0, address: 1 }
  expect best_preferring(documents, 1) == Assignment { identity: 1, income: 0 }
}
