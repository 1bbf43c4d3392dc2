const quiet = Requests {}
const start = Requests { start: true }
const recall = Requests { recall: true }
const both = Requests { start: true, recall: true }

fn message(announced: Requests, relayed: [Requests]) -> Message {
  Message { announced, relayed: Frozen.of(copy relayed) }
}

test "each conduct changes just what it lies about" {
  var rng = random.new(0)
  truth = message(recall, [quiet, start, both])
  expect Conduct.honest.distort(truth, edit rng) == truth
  expect Conduct.lagging(2s).distort(truth, edit rng) == truth
  expect Conduct.vanished.distort(truth, edit rng) is none
  expect Conduct.inventing(:start).distort(truth, edit rng) == message(both, [start, start, both])
  expect Conduct.hiding(:recall).distort(truth, edit rng) == message(quiet, [quiet, start, start])
}

test "any signal can be invented or hidden, in every part of a message" (
  announced: Requests,
  relayed: List<Requests>,
) {
  request = each(Request.all)
  invents = each(true, false)
  conduct: Conduct = if invents { :inventing(request) } else { :hiding(request) }
  var rng = random.new(0)
  lie = conduct.distort(message(announced, relayed), edit rng) else panic("it said nothing")
  expect lie.relayed.size == relayed.size

  truths = [announced] + relayed
  for at, said in [lie.announced] + lie.relayed.value {
    for other in Request.all {
      expect said.has(other) == if other == request { invents } else { truths[at].has(other) }
    }
  }
}

test "only a lagging station is late" {
  expect Conduct.lagging(2s).lag() == 2s
  expect Conduct.babbling.lag() == 0s
}

test "babble includes silence, every announcement, and relays that are too short or too long" {
  var rng = random.new(0)
  truth = message(quiet, [quiet, quiet, quiet, quiet])
  said =
    List.filled_by(500, _ => Conduct.babbling.distort(truth, edit rng)).filter_map(sent => sent)
  expect said.size < 500
  expect Set.of(said.map(sent => sent.announced)).size == 8
  expect said.any(sent => sent.relayed.size < 4) and said.any(sent => sent.relayed.size > 4)
}
