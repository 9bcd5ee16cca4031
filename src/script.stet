// Reads a script, which says what happens to the job board and when it scores a round.
import random
import ./fleet { Mishap, Outage }
import ./generate
import ./graph { Amendment, Endpoint, Fit, Id, Link, Pair }
import ./linked { Linked, Range }
import ./pins { Pin }

pub type Command = arrive(Link) | amend(Amendment) | pin(Pin) | join | outage(Outage) | rounds(Int)

pub table Problem | message: Str {
  unknown_command | "expected link, unlink, refit, close, generate, pin, unpin, join, fail, stall or round"
  bad_link        | "expected `link sN vN FIT`, with a fit from 1 to 100"
  repeated_link   | "that seeker and vacancy are already linked"
  bad_unlink      | "expected `unlink sN vN`"
  bad_refit       | "expected `refit sN vN FIT`, with a fit from 1 to 100"
  not_linked      | "that seeker and vacancy aren't linked"
  bad_close       | "expected `close sN`, `close vN` or a range such as `close s1 to s9`"
  mixed_range     | "a range can't mix seekers and vacancies"
  backward_range  | "that range runs backward"
  nothing_closed  | "there's no link to close"
  bad_generate    | "expected `generate SEEKERS VACANCIES`, with counts of at least 1"
  no_more_ids     | "there are no numbers left to give out"
  bad_pin         | "expected `pin sN wN` or `pin vN wN`"
  not_joined      | "that worker hasn't joined"
  bad_unpin       | "expected `unpin sN` or `unpin vN`"
  not_pinned      | "that endpoint isn't pinned"
  bad_join        | "expected `join` alone, which adds one worker"
  bad_outage      | "expected `wN` or `wN at TICKS` after the command"
  no_such_worker  | "that worker hasn't joined, or has already failed"
  bad_round       | "expected `round` or `round COUNT`, with a count of at least 1"
  no_round        | "no round follows this line"
}

pub data Mistake { line_number: Int, problem: Problem }

type Parser {
  commands: List<Command> = [],
  linked: Linked = Linked(),
  pinned: Set<Endpoint> = Set(),
  last_seeker: Id = 0,
  last_worker: Int,
  failed: Set<Int> = Set(),
  rng: random.Rng,
}

// The seed decides which links `generate` makes up. `workers` is how many there are at first.
pub fn parse(text: Str, workers: Int, seed: Int) -> List<Command> {
  var parser = Parser { last_worker: workers, rng: random.new(seed) }, last_line_number = 0

  // `lines` ends a line at LF or CR LF, but not at a lone CR.
  with_line_feeds = text.replace("\r\n", "\n").replace("\r", "\n")
  for index, line in with_line_feeds.lines() {
    words = line.cut('#').0.words().list()
    if words.is_empty() { continue }
    last_line_number = index + 1
    parser.add_line(words) catch problem { fail Mistake { line_number: index + 1, problem } }
  }

  if parser.commands.last() is some(last) and last is not :rounds(_) {
    fail Mistake { line_number: last_line_number, problem: :no_round }
  }

  parser.commands
}

fn Parser.add_line(edit self, words: [Str]) {
  operands = words[1..]
  match words[0] {
    "link" => @add_link(parse_link(operands) else fail Problem.bad_link)
    "unlink" => @add_unlink(parse_pair(operands) else fail Problem.bad_unlink)
    "refit" => @add_refit(parse_link(operands) else fail Problem.bad_refit)
    "close" => @add_close(parse_range(operands))
    "generate" => @add_generated(operands)
    "pin" => @add_pin(operands)
    "unpin" => @add_unpin(operands)
    "join" => if operands.is_empty() { @add_join() } else { fail Problem.bad_join }
    "fail" => @add_outage(parse_outage(:crash, operands) else fail Problem.bad_outage)
    "stall" => @add_outage(parse_outage(:stall, operands) else fail Problem.bad_outage)
    "round" => @commands.push(:rounds(parse_count(operands) else fail Problem.bad_round))
    else => fail Problem.unknown_command
  }
}

fn Parser.add_link(edit self, link: Link) {
  if not @linked.add(link.pair()) { fail Problem.repeated_link }
  @last_seeker = max(@last_seeker, link.seeker)
  @commands.push(:arrive(link))
}

fn Parser.add_unlink(edit self, pair: Pair) {
  if not @linked.remove(pair) { fail Problem.not_linked }
  @commands.push(:amend(Amendment { pair, fit: none }))
}

fn Parser.add_refit(edit self, link: Link) {
  if not @linked.has(link.pair()) { fail Problem.not_linked }
  @commands.push(:amend(Amendment { pair: link.pair(), fit: link.fit }))
}

fn Parser.add_close(edit self, range: Range) {
  closed = @linked.close(range)
  if closed.is_empty() { fail Problem.nothing_closed }
  for pair in closed { @commands.push(:amend(Amendment { pair, fit: none })) }
}

fn Parser.add_generated(edit self, operands: [Str]) {
  [first, second] = operands else fail Problem.bad_generate
  seekers = parse_positive(first) else fail Problem.bad_generate
  vacancies = parse_positive(second) else fail Problem.bad_generate
  if @last_seeker.checked_add(seekers) is none { fail Problem.no_more_ids }
  for link in generate.links(edit @rng, @last_seeker, seekers, vacancies) { @add_link(link) }
}

// The worker may have failed since it joined. The script can't tell whether it's been dropped yet.
fn Parser.add_pin(edit self, operands: [Str]) {
  [first, second] = operands else fail Problem.bad_pin
  endpoint = parse_endpoint(first) else fail Problem.bad_pin
  worker = parse_worker(second) else fail Problem.bad_pin
  if not @has_joined(worker) { fail Problem.not_joined }
  @pinned.add(endpoint)
  @commands.push(:pin(Pin { endpoint, worker }))
}

fn Parser.add_unpin(edit self, operands: [Str]) {
  [only] = operands else fail Problem.bad_unpin
  endpoint = parse_endpoint(only) else fail Problem.bad_unpin
  if not @pinned.swap_remove(endpoint) { fail Problem.not_pinned }
  @commands.push(:pin(Pin { endpoint, worker: none }))
}

fn Parser.has_joined(self, worker: Int) -> Bool { 1 <= worker <= @last_worker }

fn Parser.add_join(edit self) {
  @last_worker = @last_worker.checked_add(1) else fail Problem.no_more_ids
  @commands.push(:join)
}

fn Parser.add_outage(edit self, outage: Outage) {
  if not @has_joined(outage.worker) or not @failed.add(outage.worker) {
    fail Problem.no_such_worker
  }

  @commands.push(:outage(outage))
}

fn parse_outage(mishap: Mishap, operands: [Str]) -> Outage? {
  after = match operands {
    [_] => 0
    [_, "at", ticks] => try parse_number(ticks)
    else => return none
  }

  Outage { worker: try parse_worker(operands[0]), mishap, after }
}

fn parse_worker(word: Str) -> Id? { parse_number(try word.strip_prefix("w")) }

fn parse_link(operands: [Str]) -> Link? {
  [_, _, fit] = operands else return none
  Pair { seeker, vacancy } = try parse_pair(operands[..2])
  Link { seeker, vacancy, fit: try Fit.of(try parse_number(fit)) }
}

fn parse_pair(operands: [Str]) -> Pair? {
  [first, second] = operands else return none
  :seeker(seeker) = try parse_endpoint(first) else return none
  :vacancy(vacancy) = try parse_endpoint(second) else return none
  Pair { seeker, vacancy }
}

// One endpoint is a range by itself.
fn parse_range(operands: [Str]) -> Range {
  (from, to) = match operands {
    [only] => (only, only)
    [from, "to", to] => (from, to)
    else => fail Problem.bad_close
  }

  start = parse_endpoint(from) else fail Problem.bad_close
  end = parse_endpoint(to) else fail Problem.bad_close
  match (start, end) {
    (:seeker(first), :seeker(last)) if first <= last => :seekers(first, last)
    (:vacancy(first), :vacancy(last)) if first <= last => :vacancies(first, last)
    (:seeker(_), :vacancy(_)) | (:vacancy(_), :seeker(_)) => fail Problem.mixed_range
    else => fail Problem.backward_range
  }
}

fn parse_endpoint(word: Str) -> Endpoint? {
  if word.strip_prefix("s") is some(digits) { return :seeker(try parse_number(digits)) }
  :vacancy(try parse_number(try word.strip_prefix("v")))
}

// A count that's left out is 1.
fn parse_count(operands: [Str]) -> Int? {
  match operands {
    [] => 1
    [count] => parse_positive(count)
    else => none
  }
}

fn parse_positive(word: Str) -> Int? {
  number = try parse_number(word)
  if number >= 1 { number } else { none }
}

fn parse_number(word: Str) -> Id? { Id.of(try word.parse_digits(10)) }
