import ./mailbox { Mailbox }
import ./protocol { Entry }

// Workers 1 and 2, and the board's mailbox, with no network between them.
type Bench {
  works: List<Work>,
  mailboxes: List<Mailbox> = [Mailbox(board_address), Mailbox(1), Mailbox(2)],
  reported: List<(Address, Entry)> = [],
}

fn Bench.step(edit self, task: Task, take from_board: Mail = Mail()) {
  step = @mailboxes[0].step + 1
  for letter in @mailboxes[0].open(step) {
    for entry in letter.batch.value { @reported.push((letter.from, entry)) }
  }

  @mailboxes[0].send(from_board)
  for id in [1, 2] {
    letters = @mailboxes[id].open(step)
    @mailboxes[id].send(@works[id - 1].perform(task, letters))
  }

  for packet in @mailboxes.flat_map(mailbox => mailbox.outgoing()) {
    if packet.body is :batch(batch) { _ = @mailboxes[packet.to].accept(packet.from, step, batch) }
  }
}

test "two workers place three links, mirror one vacancy and score a round" {
  plan = Plan(1, [1, 2], links: 3, slack: 0)
  var bench = Bench { works: [Work(1, plan), Work(2, plan)] }, wave = Mail()
  links = [
    Link { seeker: 1, vacancy: 1, fit: 60 },
    Link { seeker: 1, vacancy: 2, fit: 30 },
    Link { seeker: 2, vacancy: 1, fit: 40 },
  ]

  for link in links {
    wave.post(2, :arrival(Parcel { link, seeker_score: 10_000, vacancy_score: 10_000 }))
  }

  bench.step(:receive, wave)
  tasks: List<Task> = [
    :look_up,
    :answer(2),
    :place,
    :announce,
    :appoint,
    :gather,
    :apply,
    :finish,
    :receive,
  ]
  for task in tasks { bench.step(task) }

  expected: List<(Address, Entry)> = [
    (1, :verdict(:seeker(1), Verdict { score: 15_100, links: 2, mirrors: 0 })),
    (1, :verdict(:vacancy(1), Verdict { score: 15_666, links: 2, mirrors: 1 })),
    (1, :verdict(:vacancy(2), Verdict { score: 4333, links: 1, mirrors: 0 })),
    (2, :verdict(:seeker(2), Verdict { score: 4900, links: 1, mirrors: 0 })),
    (1, :receipt(links[0])),
    (1, :receipt(links[1])),
    (2, :receipt(links[2])),
  ]

  expect bench.reported == expected
  expect bench.works[1].shard.replicas[:vacancy(1)].score == 15_666
}
