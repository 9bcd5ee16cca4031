// Makes up seekers and their links, so that a few vacancies get most of the attention.
import random { Rng }
import ./graph { Id, Link }

const max_links_per_seeker = 6

// The number of neighboring vacancies that make up one trade.
const trade_size = 8

// Returns the links of `seekers` new seekers, whose numbers follow `last_seeker`, in a random
// order. About half go to the seeker's own trade, and the others to whatever is popular.
pub fn links(edit rng: Rng, last_seeker: Id, seekers: Int, vacancies: Int) -> List<Link> {
  require vacancies >= 1

  var made = List<Link>()
  for offset in 0..seekers {
    trade = rng.below(vacancies.ceil_div(trade_size))
    var chosen = List<Id>()
    for _ in 0..rng.between(1, max_links_per_seeker) {
      chosen.push_unique(
        if rng.chance(0.5) {
          in_trade(edit rng, trade, vacancies)
        } else {
          by_popularity(edit rng, vacancies)
        }
      )
    }

    for vacancy in chosen {
      made.push(Link { seeker: last_seeker + offset + 1, vacancy, fit: rng.between(1, 100) })
    }
  }

  rng.shuffle(edit made)
  made
}

fn in_trade(edit rng: Rng, trade: Int, vacancies: Int) -> Id {
  skipped = trade * trade_size
  skipped + 1 + rng.below(min(trade_size, vacancies - skipped))
}

// Picks among the first 1, 2, 4, 8 or more vacancies, with each of those ranges equally likely.
// That makes a vacancy's popularity fall roughly in proportion to its number.
fn by_popularity(edit rng: Rng, vacancies: Int) -> Id {
  var ranges = 0
  while vacancies >> ranges > 0 { ranges += 1 }
  1 + rng.below(vacancies >> rng.below(ranges))
}
