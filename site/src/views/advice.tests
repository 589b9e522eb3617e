import ../rules/samples { sample, sample_contract }

fn finding(explanation: Explanation) -> Text { advise(explanation).detail.cut_text(". ").0 }

test "each explanation gives its own dates and amounts" {
  contract = sample_contract(20_089, 20_818)
  expect finding(:contract_coming(contract)) == "RV-1 began on 1 Jan 2025"
  expect finding(:contract_ended(contract)) == "RV-1 ran out on 31 Dec 2026"
  expect finding(:limit_changed(20_605)) == "It changed on 1 Jun 2026, during this run"
  expect finding(:follow_up(sample(7, 0, 2000)))
    == "Order 7, for €2,000.00, needed this approval itself"
  expect finding(:fixed_price(450, 3)) == "3 orders cost exactly €450.00"
  expect finding(:barely_over(0.01)) == "The total is only €0.01 over the limit"
}
