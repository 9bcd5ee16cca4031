// What a worker knows, and what it does in each step of a round. It sees only its own state and its
// mail.
import ./balance
import ./directory { Directory, Roster, Rosters }
import ./graph { Endpoint, Link }
import ./mailbox { Letter, Mail }
import ./moving { Load, Move, Offer, offered_by, room_on, sent_to }
import ./placement { Placer }
import ./plan { Plan, WorkerId }
import ./protocol { Address, Task, Verdict, board_address, copies_in, points_in, revised_in }
import ./scoring { Partials, Standing, Standings }
import ./shard { Parcel, Shard }
import ./shedding { Pass }
import ./trimming

pub type Work {
  id: WorkerId,
  pub readonly plan: Plan,
  pub readonly shard: Shard = Shard(),
  // The roster of each endpoint that's held here, as of the last `appoint`.
  pub readonly rosters: Rosters = Map(),
  directory: Directory = Directory(),
  wave: List<Parcel> = [],    // The links that this worker has been given to place.
  gained: Set<Link> = Set(),  // The links that have come here in this round.
}

// The part of the mail that only matters to the step that reads it.
type Input {
  lookups: List<(Address, Endpoint)> = [],
  found: List<(Endpoint, Roster)> = [],
  loads: List<Load> = [],
  offers: List<Offer> = [],
  partials: Partials = Map(),
}

// How many times this worker has a link, whether to keep or to place.
spec fn Work.copies(self, link: Link) -> Int {
  Int(@shard.links.has(link)) + @wave.count(parcel => parcel.link == link)
}

// How many times some mail brings a link, less how many times it removes or refits it.
spec fn copies_received(letters: [Letter], link: Link) -> Int {
  letters.sum(letter => copies_in(letter.batch.value, link) + revised_in(letter.batch.value, link))
}

pub fn Work.new(id: WorkerId, plan: Plan) -> Work { Work { id, plan } }

// A copy of a Map or a Set gets a table as large as the original's, however little is left in it.
// So without this, saving the work would go on costing what it did when there was the most.
pub fn Work.shrink_to_fit(edit self) {
  claim self == old self

  @shard.shrink_to_fit()
  @rosters.shrink_to_fit()
  @directory.shrink_to_fit()
  @wave.shrink_to_fit()
  @gained.shrink_to_fit()
}

pub fn Work.perform(edit self, task: Task, letters: [Letter]) -> Mail {
  // No step loses or copies a link. One that was here or came by mail is here or in the new mail,
  // unless the board has removed it. One that's refitted is there at its new fit alone.
  claim every link: Link {
    @copies(link) + result.copies(link) == (old self).copies(link) + copies_received(letters, link)
  }

  // A worker only scores within its limit. That's checked as it does.
  claim if task is :gather { @shard.links.size <= @plan.limit }

  input = @read(letters)
  var mail = Mail()
  match task {
    :begin(plan) => @begin(plan, edit mail)
    :share_loads => @share_loads(edit mail)
    :balance => @balance(input, edit mail)
    :offer_all_room(giver) => @offer_all_room(giver, edit mail)
    :trim(giver) => if giver == @id { @trim(input, edit mail) }
    :offer_room(pass) => @offer_room(pass, edit mail)
    :shed => @shed(input, edit mail)
    :receive => {}
    :look_up => @look_up(edit mail)
    :answer(placer) => @answer(placer, input, edit mail)
    :place => @place(input, edit mail)
    :announce => @announce(edit mail)
    :appoint => @appoint(edit mail)
    :gather => @gather(edit mail)
    :apply => @apply(input, edit mail)
    :finish => @finish(edit mail)
  }

  mail
}

fn Work.read(edit self, letters: [Letter]) -> Input {
  claim every link: Link {
    @copies(link) == (old self).copies(link) + copies_received(letters, link)
  }

  var input = Input {}
  for letters_read, letter in letters {
    for entries_read, entry in letter.batch.value {
      invariant every link: Link {
        @copies(link)
          == (old self).copies(link)
            + copies_received(letters[..letters_read], link)
            + copies_in(letter.batch.value[..entries_read], link)
            + revised_in(letter.batch.value[..entries_read], link)
      }

      match entry {
        :arrival(parcel) => @wave.push(parcel)
        :link(parcel) => {
          @shard.add(parcel)
          @gained.add(parcel.link)
        }
        :revision(revision) => @shard.revise(revision)
        :holding(endpoint, holding) => @directory.record(endpoint, letter.from, holding)
        :pin(pin) => @directory.set_pin(pin)
        :roster(endpoint, roster) => @rosters[endpoint] = roster
        :score(endpoint, score) => @shard.set_score(endpoint, score)
        :lookup(endpoint) => input.lookups.push((letter.from, endpoint))
        :found(endpoint, roster) => input.found.push((endpoint, roster))
        :load(links) => input.loads.push(Load { worker: letter.from, links })
        :room(room) => input.offers.push(Offer { worker: letter.from, room })
        :partial(endpoint, partial) => scoring.add(edit input.partials, endpoint, partial)
        :verdict(_, _) | :receipt(_) => panic("a worker got the board's mail")
      }
    }
  }

  input
}

// The homes depend on the members, so any change to those rebuilds the directory from the holdings,
// and from the pins, which the board then sends again.
fn Work.begin(edit self, plan: Plan, edit mail: Mail) {
  members_changed = plan.members != @plan.members
  @plan = plan
  if members_changed {
    @directory = Directory()
    @shard.mark_all_changed()
    @announce(edit mail)
  }
}

fn Work.share_loads(self, edit mail: Mail) {
  claim mail.has_same_links(old mail)

  for member in @plan.members { mail.post(member, :load(@shard.links.size)) }
}

fn Work.balance(edit self, input: Input, edit mail: Mail) {
  // It sends exactly its allotment.
  claim every to: Address {
    mail.to(to).size
      == (old mail).to(to).size + offered_by(balance.allot(input.loads, @plan.share, @id), to)
  }

  offers = balance.allot(input.loads, @plan.share, @id)
  @give(balance.moves(@shard.links.keys(), @rosters, offers), edit mail)
}

fn Work.offer_all_room(self, giver: WorkerId, edit mail: Mail) {
  claim mail.has_same_links(old mail)

  // It offers all its room, and no more.
  claim mail.room() == (old mail).room() + max(@plan.limit - @shard.links.size, 0)

  room = @plan.limit - @shard.links.size
  if room > 0 { mail.post(giver, :room(room)) }
}

fn Work.trim(edit self, input: Input, edit mail: Mail) {
  // Exactly the excess leaves, and no taker is sent more than it offered room for.
  claim @shard.links.size == @plan.limit
  claim every to: Address {
    mail.to(to).size <= (old mail).to(to).size + offered_by(input.offers, to)
  }

  excess = @shard.links.size - @plan.limit
  @give(trimming.moves(@shard.links.keys(), @rosters, input.offers, excess), edit mail)
}

fn Work.offer_room(self, pass: Pass, edit mail: Mail) {
  claim mail.has_same_links(old mail)

  // Even if every offer is taken up, this worker stays within the limit.
  claim mail.room() <= (old mail).room() + max(@plan.limit - @shard.links.size, 0)

  for (giver, room) in shedding.split_room(@plan, pass, @id, @shard.links.size) {
    mail.post(giver, :room(room))
  }
}

fn Work.shed(edit self, input: Input, edit mail: Mail) {
  // No taker is sent more than it offered room for.
  claim every to: Address {
    mail.to(to).size <= (old mail).to(to).size + offered_by(input.offers, to)
  }

  @give(shedding.moves(@shard.links.keys(), @rosters, input.offers), edit mail)
}

// A link leaves here in one step and is stored in the next, and no step in between scores it.
fn Work.give(edit self, moves: [Move], edit mail: Mail) {
  claim every link: Link {
    @copies(link) + mail.copies(link) == (old self).copies(link) + (old mail).copies(link)
  }

  // Just these links leave, each for the worker that its move names.
  claim every link: Link {
    @shard.links.has(link)
      == ((old @shard).links.has(link) and every move in moves { move.link != link })
  }

  claim every move in moves { copies_in(mail.to(move.to), move.link) > 0 }
  claim every to: Address {
    mail.to(to).size == (old mail).to(to).size + sent_to(moves, to)
  }

  for move in moves {
    mail.post(move.to, :link(@shard.remove(move.link)))
    @gained.swap_remove(move.link)
  }
}

fn Work.look_up(self, edit mail: Mail) {
  claim mail.has_same_links(old mail)

  var asked = Set<Endpoint>()
  for parcel in @wave {
    for end in parcel.link.ends() {
      if asked.add(end) { mail.post(@plan.home(end), :lookup(end)) }
    }
  }
}

fn Work.answer(self, placer: WorkerId, input: Input, edit mail: Mail) {
  claim mail.has_same_links(old mail)

  mail.post(placer, :load(@shard.links.size))
  for (asker, endpoint) in input.lookups {
    if @directory.roster(endpoint) is some(roster) { mail.post(asker, :found(endpoint, roster)) }
  }
}

fn Work.place(edit self, input: Input, edit mail: Mail) {
  claim every link: Link {
    @copies(link) + mail.copies(link) == (old self).copies(link) + (old mail).copies(link)
  }

  // The whole wave is sent, and no worker gets more of it than its load leaves room for.
  claim @wave.is_empty()
  claim every to: Address {
    mail.to(to).size <= (old mail).to(to).size + room_on(input.loads, @plan.limit, to)
  }

  var placer = Placer(@plan.limit, input.loads, input.found)
  for at, parcel in @wave {
    invariant every link: Link {
      mail.copies(link) == (old mail).copies(link) + @wave[..at].count(sent => sent.link == link)
    }

    invariant every to: Address {
      mail.to(to).size + placer.room(to)
        == (old mail).to(to).size + room_on(input.loads, @plan.limit, to)
    }

    mail.post(placer.place(parcel.link), :link(parcel))
  }

  @wave.clear()
}

fn Work.announce(edit self, edit mail: Mail) {
  claim mail.has_same_links(old mail)

  for (endpoint, holding) in @shard.take_changes() {
    if holding.links == 0 { @rosters.swap_remove(endpoint) }
    mail.post(@plan.home(endpoint), :holding(endpoint, holding))
  }
}

fn Work.appoint(edit self, edit mail: Mail) {
  claim mail.has_same_links(old mail)

  for (endpoint, roster) in @directory.take_changes() {
    for holder in roster.holders { mail.post(holder, :roster(endpoint, roster)) }
  }
}

fn Work.gather(self, edit mail: Mail) {
  claim mail.has_same_links(old mail)
  claim @shard.links.size <= @plan.limit

  // Each link here is credited once to each of its endpoints, in the mail for that one's master.
  claim every to: Address {
    every end: Endpoint {
      points_in(mail.to(to), end) - points_in((old mail).to(to), end)
        == if @is_master(to, end) {
          @shard.links.keys().sum(link => scoring.due(link, end, @standings()))
        } else {
          0
        }
    }
  }

  if @shard.links.size > @plan.limit { panic("a worker has more links than it has room for") }
  @post_partials(scoring.gather(@shard.links.keys(), @standings()), edit mail)
}

spec fn Work.is_master(self, worker: Address, end: Endpoint) -> Bool {
  @rosters.get(end) is some(roster) and roster.master == worker
}

fn Work.standings(self) -> Standings {
  // A score is split by the fit of all the endpoint's links, and not just of those that are here.
  claim every end, standing in result {
    @shard.replicas.get(end)?.score == standing.score and @rosters.get(end)?.fit == standing.fit
  }

  claim every end, _ in @shard.replicas { result.has(end) }

  var standings: Standings = Map()
  for endpoint, replica in @shard.replicas {
    standings[endpoint] = Standing { score: replica.score, fit: @rosters[endpoint].fit }
  }

  standings
}

fn Work.post_partials(self, partials: Partials, edit mail: Mail) {
  claim mail.has_same_links(old mail)
  claim every to: Address {
    every end: Endpoint {
      points_in(mail.to(to), end) - points_in((old mail).to(to), end)
        == if @is_master(to, end) { scoring.points_of(partials, end) } else { 0 }
    }
  }

  for endpoint, partial in partials {
    invariant every to: Address {
      every end: Endpoint {
        points_in(mail.to(to), end) - points_in((old mail).to(to), end)
          == if @is_master(to, end) and not _rest.has(end) {
            scoring.points_of(partials, end)
          } else {
            0
          }
      }
    }

    mail.post(@rosters[endpoint].master, :partial(endpoint, partial))
  }
}

fn Work.apply(self, input: Input, edit mail: Mail) {
  claim mail.has_same_links(old mail)

  // This is checked for each endpoint: only its master scores it, from all of its links.
  claim every end, total in input.partials {
    @rosters.get(end) is some(roster) and roster.master == @id and total.links == roster.links
  }

  for endpoint, total in input.partials {
    roster = @rosters[endpoint]
    if roster.master != @id { panic("a partial score went to a mirror") }
    if total.links != roster.links { panic("an endpoint's links weren't each counted once") }
    score = scoring.next_score(total.points)
    for holder in roster.holders { mail.post(holder, :score(endpoint, score)) }
    verdict = Verdict { score, links: total.links, mirrors: roster.holders.size - 1 }
    mail.post(board_address, :verdict(endpoint, verdict))
  }
}

fn Work.finish(edit self, edit mail: Mail) {
  claim mail.has_same_links(old mail)

  for link in @gained { mail.post(board_address, :receipt(link)) }
  @gained.clear()
}
