// How a worker answers each packet. It has no timer: the board repeats `go` until everyone is done,
// and that's when a worker sends its batches again.
import ./mailbox { Mailbox }
import ./plan { Plan, WorkerId }
import ./protocol { Packet, Task, board_address }
import ./work { Work }

pub type Worker {
  mailbox: Mailbox,
  pub readonly work: Work? = none,  // This is none until the worker's first round.
  saved: Work? = none,              // As the last finished round left it.
}

pub fn Worker.new(id: WorkerId) -> Worker { Worker { mailbox: Mailbox(id) } }

// Returns the packets to send.
pub fn Worker.receive(edit self, packet: Packet) -> List<Packet> {
  // Only the first call of a later step makes it do any work, however late or often packets come.
  claim if packet.body is :go(_) and packet.step > (old @mailbox).step {
    @mailbox.step == packet.step
  } else {
    @mailbox.step == (old @mailbox).step
      and identical(self, Worker { ..old self, mailbox: @mailbox })
  }

  // It only says that a step is done once it has no batch left to send.
  claim every reply in result {
    if reply.body is :done { reply.step == @mailbox.step and @mailbox.is_settled() }
  }

  match packet.body {
    :go(task) => {
      if packet.step < @mailbox.step { return [] }
      is_repeat = packet.step == @mailbox.step
      if not is_repeat { @perform(packet.step, task) }
      var packets = @mailbox.outgoing()
      if is_repeat or packets.is_empty() { packets.push(@status()) }
      packets
    }
    :batch(batch) => [@mailbox.accept(packet.from, packet.step, batch)]
    :ack => if @mailbox.acknowledge(packet.from, packet.step) { [@status()] } else { [] }
    :busy | :done => panic("a worker got another's status")
  }
}

fn Worker.perform(edit self, step: Int, task: Task) {
  letters = @mailbox.open(step)
  if task is :begin(plan) { @keep_or_undo(plan) }
  edit work = @work else panic("a round starts with `begin`")
  @mailbox.send(work.perform(task, letters))
}

// The board only moves to a later round once it has published the last, so a later round confirms
// the work so far. If the same round begins again, a worker was dropped partway, and that work is
// undone.
fn Worker.keep_or_undo(edit self, plan: Plan) {
  if edit @work is some(work) and work.plan.round < plan.round {
    work.shrink_to_fit()
    @saved = work
  } else {
    @work = @saved else Work(@mailbox.address, plan)
  }
}

fn Worker.status(self) -> Packet {
  Packet {
    from: @mailbox.address,
    to: board_address,
    step: @mailbox.step,
    body: if @mailbox.is_settled() { :done } else { :busy },
  }
}
