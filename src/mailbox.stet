// Delivers each batch exactly once over a network that loses, repeats and reorders packets. A batch
// is sent again until it's acknowledged, and is filed by its step and sender, so a repeat changes
// nothing.
import ./graph { Link }
import ./protocol { Address, Batch, Entry, Packet, copies_in, room_in }

// What a node has to send in one step.
pub type Mail { entries: Map<Address, List<Entry>> = Map() }

pub spec fn Mail.to(self, address: Address) -> [Entry] { @entries.get(address) else [] }

// How many times a link is in this mail, whoever it's for.
pub spec fn Mail.copies(self, link: Link) -> Int {
  @entries.values().sum(entries => copies_in(entries, link))
}

// How much room this mail offers, to everyone together.
pub spec fn Mail.room(self) -> Int { @entries.values().sum(entries => room_in(entries)) }

pub spec fn Mail.has_same_links(self, other: Mail) -> Bool {
  every link: Link { @copies(link) == other.copies(link) }
}

pub fn Mail.new() -> Mail { Mail {} }

pub fn Mail.post(edit self, to: Address, take entry: Entry) {
  claim every other: Address {
    @to(other) == (old self).to(other) + if other == to { [old entry] } else { [] }
  }

  claim every link: Link {
    @copies(link) == (old self).copies(link) + copies_in([old entry], link)
  }

  claim @room() == (old self).room() + room_in([old entry])

  @entries.get_or_insert(to, []).push(entry)
}

pub data Letter { step: Int, from: Address, batch: Batch }

pub type Mailbox {
  pub readonly address: Address,
  pub readonly step: Int = 0,
  unacknowledged: Map<Address, Batch> = Map(),
  inbox: Map<(Int, Address), Batch> = Map(),
}

pub fn Mailbox.new(address: Address) -> Mailbox { Mailbox { address } }

// Moves on to a later step, and returns what was sent in the one just before it. That's in the
// order of the senders, so the network's timing can't affect what a node does.
pub fn Mailbox.open(edit self, step: Int) -> List<Letter> {
  require step > @step

  // The letters are exactly the batches that were filed for the step before, each of them once.
  claim every letter in result {
    letter.step == step - 1 and (old @inbox).get((step - 1, letter.from)) == letter.batch
  }

  claim every key, _ in old @inbox {
    key.0 != step - 1 or any letter in result { letter.from == key.1 }
  }

  claim result.size == (old @inbox).count((key, _) => key.0 == step - 1)

  // The step before is over, so no repeat of its mail is filed, and none of its own is sent again.
  claim @step == step and @address == old @address and @unacknowledged.is_empty()

  // They can't be read again, and an early batch is kept.
  claim every key: (Int, Address) {
    @inbox.get(key) == if key.0 >= step { (old @inbox).get(key) } else { none }
  }

  letters = @inbox.map((key, batch) => Letter { step: key.0, from: key.1, batch })

  // A quick sender's batch for this step may be here already.
  @inbox.retain((key, _) => key.0 >= step)
  @unacknowledged.clear()
  @step = step
  letters.filter(letter => letter.step == step - 1).sorted_by(letter => letter.from)
}

spec fn Mailbox.has_sent(self, to: Address, entries: [Entry]) -> Bool {
  waiting = if to == @address { @inbox.get((@step, to)) } else { @unacknowledged.get(to) }
  waiting is some(batch) and batch.value == entries
}

// Mail that a node addresses to itself never reaches the network.
pub fn Mailbox.send(edit self, take mail: Mail) {
  // All that's addressed to a node becomes one batch, which waits until it's read or acknowledged.
  claim every to, entries in (old mail).entries { @has_sent(to, entries) }

  // Nothing else is sent or filed.
  claim @step == old @step and @address == old @address
  claim every to: Address {
    (to != @address and (old mail).entries.has(to))
      or @unacknowledged.get(to) == (old @unacknowledged).get(to)
  }

  claim every key: (Int, Address) {
    (key == (@step, @address) and (old mail).entries.has(@address))
      or @inbox.get(key) == (old @inbox).get(key)
  }

  for at, (to, entries) in (take mail.entries).into_list() {
    invariant every sent in (old mail).entries.entry_list()[..at] {
      @has_sent(sent.key, sent.value)
    }

    batch = Frozen.of(entries)
    if to == @address { @inbox[(@step, to)] = batch } else { @unacknowledged[to] = batch }
  }
}

// The batches to send, or to send again.
pub fn Mailbox.outgoing(self) -> List<Packet> {
  claim result.size == @unacknowledged.size and result.is_empty() == @is_settled()
  claim every packet in result { packet.body is :batch(_) }
  claim every to, batch in @unacknowledged {
    result.has(Packet { from: @address, to, step: @step, body: :batch(batch) })
  }

  @unacknowledged.map((to, batch) => Packet {
    from: @address,
    to,
    step: @step,
    body: :batch(batch),
  })
}

pub fn Mailbox.is_settled(self) -> Bool { @unacknowledged.is_empty() }

// Files a batch, and returns its acknowledgment.
pub fn Mailbox.accept(edit self, from: Address, step: Int, batch: Batch) -> Packet {
  // A batch that's acknowledged has been filed, unless its step is over. No other is disturbed.
  claim every key: (Int, Address) {
    @inbox.get(key)
      == if key == (step, from) and step >= @step { batch } else { (old @inbox).get(key) }
  }

  claim identical(self, Mailbox { ..old self, inbox: @inbox })

  // The acknowledgment is for this batch, so a stale one can't vouch for a later one that was lost.
  claim result == Packet { from: @address, to: from, step, body: :ack }

  if step >= @step { @inbox[(step, from)] = batch }
  Packet { from: @address, to: from, step, body: :ack }
}

// Returns true if this was the last acknowledgment that the step was waiting for.
pub fn Mailbox.acknowledge(edit self, from: Address, step: Int) -> Bool {
  // A batch is only given up on when its own receiver acknowledges this very step.
  claim every to: Address {
    @unacknowledged.get(to)
      == if to == from and step == @step { none } else { (old @unacknowledged).get(to) }
  }

  claim identical(self, Mailbox { ..old self, unacknowledged: @unacknowledged })
  claim result == (@unacknowledged.is_empty() and not (old @unacknowledged).is_empty())

  step == @step and @unacknowledged.swap_remove(from) is not none and @is_settled()
}
