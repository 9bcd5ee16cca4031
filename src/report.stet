// The text that the command prints for each round.
import ./cluster { Round }
import ./graph { vacancies_first }
import ./ledger { Ledger }
import ./pins { Pinned }
import ./protocol { Task }

// Lists the `top` highest scores, which the caller has compared with a single machine's.
pub fn describe(round: Round, ledger: Ledger, pinned: Pinned, top: Size, is_brief: Bool) -> Text {
  var lines = dropped_lines(round) + link_lines(round, ledger)
  if not is_brief { lines += traffic_lines(round) }
  lines += score_lines(ledger, pinned, top)
  "{headline(round, ledger)}\n{lines.join("\n")}\n"
}

fn counted(count: Int, noun: Str) -> Text {
  if count == 1 { "1 {noun}" } else { "{count} {noun}s" }
}

fn headline(round: Round, ledger: Ledger) -> Text {
  plan = round.outcome.plan
  counts = [
    counted(plan.members.size, "worker"),
    counted(ledger.owners.size, "link"),
    counted(ledger.results.size, "endpoint"),
    counted(ledger.results.values().sum(result => result.verdict.mirrors), "mirror"),
  ]

  "round {plan.round}: {counts.join(", ")}"
}

fn dropped_lines(round: Round) -> List<Text> {
  round.outcome.dropped.map(drop => {
    "  dropped  w{drop.worker} fell silent while {activity(drop.task)}, so the round started over"
  })
}

table activity(task: Task) -> Str {
  :begin(_)                                    => "starting"
  :share_loads or :balance or :offer_all_room(_) or :trim(_) => "evening out the loads"
  :offer_room(_) or :shed                      => "shedding mirrors"
  :receive or :look_up or :answer(_) or :place => "placing links"
  :announce or :appoint                        => "updating the directory"
  :gather or :apply or :finish                 => "scoring"
}

fn link_lines(round: Round, ledger: Ledger) -> List<Text> {
  plan = round.outcome.plan
  changes = round.outcome.changes
  each_load = ledger.loads(plan.members).map((id, load) => "w{id}={load}").join(" ")
  var lines: List<Text> = [
    "  links    {changes.placed} placed, {changes.recovered} recovered, {changes.moved} moved",
  ]

  if changes.removed + changes.refitted > 0 {
    lines.push("  changes  {changes.removed} removed, {changes.refitted} refitted")
  }

  lines + ["  loads    {each_load} (limit {plan.limit})"]
}

fn traffic_lines(round: Round) -> List<Text> {
  traffic = round.traffic
  [
    "  traffic  {traffic.packets} packets in {round.ticks} ticks, {traffic.lost} lost, {traffic.repeated} repeated",
    "  entries  {traffic.links} link, {traffic.directory} directory, {traffic.partials} partial, {traffic.updates} update, {traffic.results} result",
  ]
}

fn score_lines(ledger: Ledger, pinned: Pinned, top: Size) -> List<Text> {
  ranked = ledger.results.entry_list()
    .sorted_by(entry => { (-entry.value.verdict.score, vacancies_first(entry.key)) })

  var lines: List<Text> = ["  scores   the same as a single machine's"]
  for entry in ranked.first_items(top) {
    verdict = entry.value.verdict
    score = "{verdict.score}".pad_start(10)
    mark = if pinned.get(entry.key) == entry.value.master { " (pinned)" } else { "" }
    copies = "master w{entry.value.master}{mark}, {counted(verdict.mirrors, "mirror")}"
    lines.push(
      "    {entry.key.label().pad_end(6)} {score}  {counted(verdict.links, "link")}, {copies}"
    )
  }

  lines
}
