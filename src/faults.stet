// The ways in which the faulty station can treat another station.
import random
import ./agreement { Message }
import ./signals { Request, Requests }

pub type Conduct =
  | honest
  | vanished            // It neither sends nor receives.
  | inventing(Request)  // It says that everyone has made the request.
  | hiding(Request)     // It says that nobody has.
  | babbling            // It says something different each time, or nothing.
  | lagging(Duration)   // It tells the truth, but this much later.

// Returns what's sent in place of the true message.
pub fn Conduct.distort(self, truth: Message, edit rng: random.Rng) -> Message? {
  match self {
    :honest | :lagging(_) => truth
    :vanished => none
    :inventing(request) => rewrite(truth, said => said.union(Requests.only(request)))
    :hiding(request) =>
      rewrite(truth, said => Requests.where_true(each => each != request and said.has(each)))
    :babbling => babble(truth.relayed.size, edit rng)
  }
}

pub fn Conduct.lag(self) -> Duration {
  if self is :lagging(lag) { lag } else { 0s }
}

fn rewrite(message: Message, change: fn(Requests) -> Requests) -> Message {
  Message { announced: change(message.announced), relayed: Frozen.of(message.relayed.map(change)) }
}

// Most babble is well formed, since that's the kind most likely to fool someone.
fn babble(station_count: Size, edit rng: random.Rng) -> Message? {
  if rng.chance(0.1) { return none }
  size = if rng.chance(0.1) { rng.between(0, 2 * station_count) } else { station_count }
  relayed = List.filled_by(size, _ => random_requests(edit rng))
  Message { announced: random_requests(edit rng), relayed: Frozen.of(relayed) }
}

fn random_requests(edit rng: random.Rng) -> Requests { Requests.where_true(_ => rng.chance(0.5)) }
