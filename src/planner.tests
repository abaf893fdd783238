import random

const here = NodeId(0)
const there = NodeId(1)
const elsewhere = NodeId(2)

// Cell `first` is over there, and feeds two formulas here, whose result goes back.
fn round_trip(first: CellId, reports: u32) -> List<Flow> {
  [
    Flow { source: first, source_node: there, reports, readers_here: [first + 1] },
    Flow { source: first + 1, source_node: here, reports, readers_here: [first + 2] },
    Flow {
      source: first + 2,
      source_node: here,
      reports,
      readers_here: [],
      other_nodes: Set.of([there]),
    },
  ]
}

fn survey_of(flows: List<Flow>) -> Survey {
  movable = Map.of(flows.flat_map(flow => flow.readers_here), cell => (cell, price_of_formula(2)))
  Survey { here, node_count: 3, flows, movable }
}

fn planned(survey: Survey, room: Size) -> List<CellId> {
  move = survey.plan(there, room) else return []
  move.cluster.keys().sorted()
}

test "formulas move as a cluster, though neither would save anything alone" {
  survey = survey_of(round_trip(0, 10))
  expect survey.saving(there, Set.of([CellId(1)])) == 0
  expect survey.saving(there, Set.of([CellId(1), 2])) == 20
  expect planned(survey, 2) == [1, 2] and planned(survey, 1) == []
}

test "a saving has to exceed the price of the move" {
  // Two formulas among three nodes cost 6.
  expect planned(survey_of(round_trip(0, 3)), 9) == []
  expect planned(survey_of(round_trip(0, 4)), 9) == [1, 2]
  expect planned(Survey { ..survey_of(round_trip(0, 4)), node_count: 5 }, 9) == []
}

test "a wide sum doesn't chase the few of its inputs that are busy" {
  var survey = survey_of(round_trip(0, 16))
  survey.movable[2] = price_of_formula(1000)
  expect planned(survey, 9) == []
}

test "scarce room goes to the busiest cluster" {
  survey = survey_of(round_trip(0, 10) + round_trip(10, 16) + round_trip(20, 12))
  expect planned(survey, 3) == [11, 12] and planned(survey, 6).size == 6
}

test "a formula stays if it isn't movable, or if its other inputs are busier" {
  expect planned(
    Survey { ..survey_of(round_trip(0, 10)), movable: Map.of_pairs([(CellId(1), u32(1))]) },
    9,
  ) == []
  local = Flow { source: 9, source_node: here, reports: 20, readers_here: [1, 2] }
  expect planned(survey_of(round_trip(0, 10) + [local]), 9) == []
}

fn Survey.with_pin(take self, cell: CellId) -> Survey {
  @movable.swap_remove(cell)
  @pinned.add(cell)
  self
}

test "a pinned formula's readers move without it, if that still pays" {
  var flows = round_trip(0, 10)
  expect planned(survey_of(flows).with_pin(1), 9) == []

  // Now two results go back, and only the pinned formula's report would have to follow them.
  flows[1].readers_here.push(3)
  flows.push(Flow { ..flows[2], source: 3 })
  expect planned(survey_of(flows), 9) == [1, 2, 3]
  expect planned(survey_of(flows).with_pin(1), each(2, 9)) == [2, 3]
}

// Cells 0 to 5 are formulas here, and the others are assumptions on any node.
fn random_survey(seed: Int) -> Survey {
  var rng = random.new(seed)
  formulas = List.filled_by(6, at => CellId(at))
  survey_of(List.filled_by(12, at => {
    source_node = if at < 6 { here } else { NodeId(rng.below(3)) }
    others = if source_node == here { rng.sample([there, elsewhere], rng.below(3)) } else { [] }
    readers_here = rng.sample(formulas, rng.below(3)).filter(reader => reader != CellId(at))
    Flow {
      source: CellId(at),
      source_node,
      reports: u32(rng.below(9)),
      readers_here,
      other_nodes: Set.of(others),
    }
  }))
}

fn Survey.candidates(self) -> Set<CellId> { Set.of(@fed_by_busiest_first(there)) }

fn Survey.best_gain(self, candidates: Set<CellId>) -> Int? {
  gains = List.filled_by(1 << candidates.size, bits => {
    cluster = candidates.filter(cell => ((bits >> (candidates.position(cell) else 0)) & 1) == 1)
    @saving(there, cluster) - cluster.size
  })

  gains.max()
}

test "the cut finds as good a cluster as trying them all" (seed: Int) {
  survey = random_survey(seed)
  best = survey.propose(there, 6)
  expect survey.best_gain(survey.candidates()) == survey.saving(there, best) - best.size
}

type FormulaHere = Int where 0 <= it <= 5

test "a pin rules out one formula, and the cut finds the best cluster of the rest" (
  seed: Int,
  pinned: FormulaHere,
) {
  free = random_survey(seed)
  if not free.movable.has(CellId(pinned)) { return }
  survey = free.with_pin(CellId(pinned))
  best = survey.propose(there, 6)
  others = free.candidates().filter(cell => cell != CellId(pinned))
  expect others.has_all(best)
  expect free.best_gain(others) == survey.saving(there, best) - best.size
}

// Up to five groups of formulas, with few reports, so that some only pay together. No flow joins
// two groups. The flows are in any order.
fn grouped_survey(seed: Int) -> Survey {
  var rng = random.new(seed), flows = List<Flow>()
  for group in 0..rng.between(2, 5) {
    formulas = List.filled_by(rng.between(1, 3), at => CellId(10 * group + at))
    reports = u32(rng.between(2, 8))
    flows.push(Flow {
      source: CellId(10 * group + 8),
      source_node: there,
      reports,
      readers_here: formulas,
    })

    for source in rng.sample(formulas + [CellId(10 * group + 9)], rng.below(3)) {
      flows.push(Flow {
        source,
        source_node: if formulas.has(source) { here } else { NodeId(rng.below(3)) },
        reports: u32(rng.between(1, 4)),
        readers_here: rng.sample(formulas, rng.below(2)).filter(reader => reader != source),
        other_nodes: Set.of(if formulas.has(source) { [there] } else { List<NodeId>() }),
      })
    }
  }

  rng.shuffle(edit flows)
  Survey { ..survey_of(flows), node_count: rng.between(3, 6) }
}

fn subsets(cells: [CellId]) -> List<Set<CellId>> {
  last = cells.last() else return [Set()]
  subsets(cells[..cells.size - 1])
    .flat_map(some_cells => [some_cells, some_cells.union(Set.of([last]))])
}

fn Survey.share_traffic(self, part: Set<CellId>, rest: Set<CellId>) -> Bool {
  @flows.any(flow => {
    ends = flow.readers_here + [flow.source]
    ends.any(end => part.has(end)) and ends.any(end => rest.has(end))
  })
}

// Returns the size of the smallest part of the best cluster that shares no traffic with the rest,
// and pays by itself. It tries them all.
fn Survey.smallest_paying_part(self) -> Size? {
  best = @best_cluster(there, @candidates())
  subsets(best.keys())
    .filter(part => not @share_traffic(part, best.difference(part)))
    .filter(part => @saving(there, part) > @price(part))
    .map(part => part.size)
    .min()
}

test "a move is made whenever a separate part of the best cluster fits and pays" (seed: Int) {
  survey = grouped_survey(seed)
  least = survey.smallest_paying_part() else return
  for room in least..=survey.movable.size { expect planned(survey, room) != [] }
}

// The formulas after `source` read it from over there. They save its reports only if they all move.
fn fan(source: CellId, size: Size, reports: u32) -> Flow {
  readers_here = List.filled_by(size, at => source + CellId(1 + at))
  Flow { source, source_node: there, reports, readers_here }
}

type LittleRoom = Int where 1 <= it <= 4

test "a cluster that's too large doesn't stop a group that would move without it" (
  seed: Int,
  room: LittleRoom,
  is_first: Bool,
) {
  group = random_survey(seed).flows.filter(flow => flow.reports > 0)
  alone = survey_of(group)
  if planned(alone, room) == [] { return }

  // If only a piece of the group fits, that piece has to pay without help from another.
  best = alone.best_cluster(there, alone.candidates())
  if best.size > room and subsets(best.keys()).any(part => {
    0 < part.size < best.size and not alone.share_traffic(part, best.difference(part))
  }) {
    return
  }

  for reports in u32(6)..10 {
    large = [fan(100, room + 1, reports)]
    expect planned(survey_of(if is_first { large + group } else { group + large }), room) != []
  }
}

test "parts that only pay together are found, though a better one would take their room" {
  // A move has to gain more than 4. The first part gains 4, and the others 3 each.
  survey = survey_of([fan(100, 5, 9), fan(0, 3, 7), fan(10, 2, 5), fan(20, 2, 5)])
  expect planned(survey, 4) == [11, 12, 21, 22] and planned(survey, 3) == []
}

test "the room that a large cluster can't use goes to the parts that gain most, while they fit" {
  survey = survey_of([fan(100, 5, 16), fan(0, 1, 6), fan(10, 2, 12), fan(20, 3, 14), fan(30, 1, 2)])
  expect planned(survey, 4) == [1, 21, 22, 23] and planned(survey, 2) == [11, 12]
}
