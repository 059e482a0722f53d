// Chooses which summaries to build, by the reading that each would save for the space it takes.
import ./catalog { Summary }
import ./shapes { Shape }

// How many questions needed each shape.
pub type Demand = Map<Shape, Size>

// One month: the summaries that could be built for it, and what it's asked.
pub data Prospect { batch_size: Size, candidates: List<Summary>, demand: Demand }

// A candidate that hasn't been picked, with what it would save beside those that have.
data Offer { summary: Summary, prospect: Size, saving: i128 }

// Keeps picking whichever summary saves the most per byte, among those that still fit and save
// anything. A tie goes to the one that's listed first.
pub fn plan(prospects: [Prospect], allowance: Size) -> List<Summary> {
  claim result.sum(summary => summary.file.size) <= allowance
  claim every pick in result { is_offered(prospects, pick) }

  var offers = offers_of(prospects), picks = List<Summary>(), room = allowance
  while best_offer(offers, room) is some(at) {
    best = offers.remove(at)
    picks.push(best.summary)
    room -= best.summary.file.size

    picked = picks.filter(pick => pick.month == best.summary.month)
    for edit offer in offers {
      if offer.prospect == best.prospect {
        offer.saving = saving(prospects[offer.prospect], picked, offer.summary)
      }
    }
  }

  picks
}

pub spec fn is_offered(prospects: [Prospect], summary: Summary) -> Bool {
  any prospect in prospects { prospect.candidates.has(summary) }
}

fn offers_of(prospects: [Prospect]) -> List<Offer> {
  claim every offer in result { is_offered(prospects, offer.summary) }

  var offers = List<Offer>()
  for at, prospect in prospects {
    for summary in prospect.candidates {
      offers.push(Offer { summary, prospect: at, saving: saving(prospect, [], summary) })
    }
  }

  offers
}

fn best_offer(offers: [Offer], room: Size) -> Int? {
  var best: Int? = none
  for at, offer in offers {
    if offer.saving <= 0 or offer.summary.file.size > room { continue }
    if best is some(leader) and not offer.beats(offers[leader]) { continue }
    best = at
  }

  best
}

// Compares the savings per byte exactly, without dividing.
fn Offer.beats(self, other: Offer) -> Bool {
  @saving * i128(other.summary.file.size) > other.saving * i128(@summary.file.size)
}

// The bytes that a month's questions would no longer read, if `summary` were added to `picked`.
fn saving(prospect: Prospect, picked: [Summary], summary: Summary) -> i128 {
  var saved: i128 = 0
  for needed, times in prospect.demand {
    if not summary.shape.retains(needed) { continue }
    var cost = prospect.batch_size
    for pick in picked {
      if pick.shape.retains(needed) { cost = min(cost, pick.file.size) }
    }

    if summary.file.size < cost { saved += i128(times) * i128(cost - summary.file.size) }
  }

  saved
}
