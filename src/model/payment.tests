import ./samples { after }

fn recorded(payer: Side, by: Side) -> List<Payment> {
  var payments = List<Payment>()
  record(edit payments, Transfer { payer, amount: 300 }, by, after(1h))
  payments
}

test "a payment counts at once only if its receiver records it" {
  (payer, receiver) = each((Side.owner, Side.sitter), (Side.sitter, Side.owner))
  expect recorded(payer, payer)[0].status is :waiting
  expect recorded(payer, receiver)[0].status is :counted
}

test "a waiting payment is answered by its receiver, and its payer cancels one that hasn't ended" {
  (payer, receiver) = each((Side.owner, Side.sitter), (Side.sitter, Side.owner))
  (status, payer_may, receiver_may) = each<(Status, List<Step>, List<Step>)>(
    (:waiting, [:cancel], [:confirm, :deny]),
    (:counted, [:cancel], []),
    (:denied, [], []),
    (:cancelled, [], []),
  )

  payment = Payment { ..recorded(payer, payer)[0], status }
  expect payment.steps_for(payer) == payer_may and payment.steps_for(receiver) == receiver_may

  (by, step) = (each(payer, receiver), each(Step.confirm, :deny, :cancel))
  var payments: List<Payment> = [payment]
  if payment.steps_for(by).has(step) {
    take_step(edit payments, 0, step, by)
    expect payments[0].status == step.leads_to
  } else {
    expect take_step(edit payments, 0, step, by) fails e and e.kind is :forbidden
  }
}
