import random

const here = NodeId(0)
const there = NodeId(1)
const elsewhere = NodeId(2)

// Cell `first` is over there, and feeds two formulas here, whose result goes back.
fn round_trip(first: CellId, reports: u32) -> List<Flow> {
  [
    Flow { source: first, home: there, reports, readers_here: [first + 1] },
    Flow { source: first + 1, home: here, reports, readers_here: [first + 2] },
    Flow { source: first + 2, home: here, reports, readers_here: [], other_nodes: Set.of([there]) },
  ]
}

fn survey_of(flows: List<Flow>) -> Survey {
  movable = Map.of(flows.flat_map(flow => flow.readers_here), cell => (cell, price_of_formula(2)))
  Survey { here, node_count: 3, flows, movable }
}

fn planned(survey: Survey, room: Size) -> List<CellId> {
  move = survey.plan(there, room) else return []
  move.cluster.keys().sorted()
}

test "formulas move as a cluster, though neither would save anything alone" {
  survey = survey_of(round_trip(0, 10))
  expect survey.saving(there, Set.of([CellId(1)])) == 0
  expect survey.saving(there, Set.of([CellId(1), 2])) == 20
  expect planned(survey, 2) == [1, 2] and planned(survey, 1) == []
}

test "a saving has to exceed the price of the move" {
  // Two formulas among three nodes cost 6.
  expect planned(survey_of(round_trip(0, 3)), 9) == []
  expect planned(survey_of(round_trip(0, 4)), 9) == [1, 2]
  expect planned(Survey { ..survey_of(round_trip(0, 4)), node_count: 5 }, 9) == []
}

test "a wide sum doesn't chase the few of its inputs that are busy" {
  var survey = survey_of(round_trip(0, 16))
  survey.movable[2] = price_of_formula(1000)
  expect planned(survey, 9) == []
}

test "scarce room goes to the busiest cluster" {
  survey = survey_of(round_trip(0, 10) + round_trip(10, 16) + round_trip(20, 12))
  expect planned(survey, 3) == [11, 12] and planned(survey, 6).size == 6
}

test "a formula stays if it isn't movable, or if its other inputs are busier" {
  expect planned(
    Survey { ..survey_of(round_trip(0, 10)), movable: Map.of_pairs([(CellId(1), u32(1))]) },
    9,
  ) == []
  local = Flow { source: 9, home: here, reports: 20, readers_here: [1, 2] }
  expect planned(survey_of(round_trip(0, 10) + [local]), 9) == []
}

// Cells 0 to 5 are formulas here, and the others are assumptions on any node.
fn random_survey(seed: Int) -> Survey {
  var rng = random.new(seed)
  formulas = List.filled_by(6, at => CellId(at))
  survey_of(List.filled_by(12, at => {
    home = if at < 6 { here } else { NodeId(rng.below(3)) }
    others = if home == here { rng.sample([there, elsewhere], rng.below(3)) } else { [] }
    readers_here = rng.sample(formulas, rng.below(3)).filter(reader => reader != CellId(at))
    Flow {
      source: CellId(at),
      home,
      reports: u32(rng.below(9)),
      readers_here,
      other_nodes: Set.of(others),
    }
  }))
}

test "the cut finds as good a cluster as trying them all" (seed: Int) {
  survey = random_survey(seed)
  candidates = survey.fed_by(there)
  gains = List.filled_by(1 << candidates.size, bits => {
    cluster = candidates.filter(cell => ((bits >> (candidates.position(cell) else 0)) & 1) == 1)
    survey.saving(there, cluster) - cluster.size
  })

  best = survey.propose(there, 6)
  expect gains.max() == survey.saving(there, best) - best.size
}
