fn batch(load: Int) -> Batch { Frozen.of([:load(load)]) }

fn mail_to(addresses: [Address]) -> Mail {
  var mail = Mail()
  for to in addresses { mail.post(to, :load(to)) }
  mail
}

test "a batch is read once, in the next step, whether it's early, repeated or late" {
  var mailbox = Mailbox(1)
  expect mailbox.accept(3, 1, batch(30)) == Packet { from: 1, to: 3, step: 1, body: :ack }
  expect mailbox.open(1).is_empty()
  _ = mailbox.accept(2, 1, batch(20))
  _ = mailbox.accept(3, 1, batch(30))
  expect mailbox.open(2).map(letter => (letter.from, letter.batch))
    == [(2, batch(20)), (3, batch(30))]
  _ = mailbox.accept(2, 1, batch(20))
  expect mailbox.open(3).is_empty()
}

test "a batch is sent until this step's acknowledgment comes" {
  var mailbox = Mailbox(1)
  _ = mailbox.open(5)
  mailbox.send(mail_to([2, 3]))
  expect not mailbox.acknowledge(2, 4)
  expect mailbox.outgoing().map(packet => packet.to) == [2, 3]
  expect not mailbox.acknowledge(2, 5)
  expect mailbox.outgoing() == [Packet { from: 1, to: 3, step: 5, body: :batch(batch(3)) }]
  expect mailbox.acknowledge(3, 5)
  expect mailbox.is_settled()
  expect not mailbox.acknowledge(3, 5)
}

test "mail to oneself needs no network" {
  var mailbox = Mailbox(1)
  _ = mailbox.open(1)
  mailbox.send(mail_to([1]))
  expect mailbox.is_settled()
  expect mailbox.open(2) == [Letter { step: 1, from: 1, batch: batch(1) }]
}
