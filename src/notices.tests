// Tests of how a formula catches up on notices. The shared helpers are in src/node.tests.
import ./budget { Budget }
import ./budget_file
import ./samples

// The claim on `Node.receive` takes this for granted. `play` seldom delays a handoff for long
// enough to try it, so here each one is held up through several revisions.
test "no revision that touches a formula is published while it's on its way" {
  var overtaken = 0
  for seed in 0..100 {
    sample = samples.sample(seed)
    given = budget_file.parse(sample.text)
    var office = Office.new(given.model, sample.departments, spare: 8, window: 4)
    for revision, edits in given.rounds {
      office.post(office.desk.submit(edits))
      office.settle_up_to(letter => letter.message is :handoff(_, _))
      for letter in office.letters() {
        for published in (letter.as_of + 1)..office.desk.published.size {
          touched = given.model.touched_by(given.rounds[published])
          expect carried(letter).all(formula => not touched.has(formula.id))
          overtaken += carried(letter).size
        }
      }

      if revision % 6 == 0 { office.settle() }
    }

    office.settle()
    expect office.desk.published == sample.totals
  }

  // Otherwise the runs above would show nothing.
  expect overtaken >= 10
}

test "a formula catches up though its new node has forgotten revisions that didn't touch it" {
  given = round_trip(twelve_edits(revision => {
    if 4 <= revision <= 9 { "a.other = {revision}" } else { "a.x = {revision}, a.y = {revision}" }
  }))

  var office = with_sum_on_its_way(given)
  expect office.nodes[0].unpublished.map(notice => notice.revision) == [10, 11, 12]

  office.settle()
  expect samples.values_in(office.desk.published[9..])
    == [[:amount(15)], [:amount(29)], [:amount(31)], [:amount(33)]]
}

// The later rounds start in revision 5.
fn amended_on_its_way(later: Str) -> (Budget, Office) {
  earlier = "edit a.x = 1, a.y = 20\n".repeat(3) + "edit a.other = 7\n"
  given = round_trip(earlier + later + "\nedit a.other = 300".repeat(3))
  (given, with_sum_on_its_way(given))
}

test "an amendment takes effect on a formula that's on its way" {
  var (given, office) = amended_on_its_way(
    each(
      "edit b.sum = a.x - a.y",
      "edit a.x = 5\nedit b.sum = a.other + b.new, add b.new = 4000, drop b.own\nedit b.new = 5000",
      "edit a.all = a.other\nedit a.all = b.sum",
    )
  )

  office.settle()
  expect office.desk.published == given.calculate() and office.nodes[0].room.formulas.has(sum)
}

test "a formula is dropped on its way, though the revision that drops it was published long ago" {
  var (given, office) = amended_on_its_way("edit drop b.sum, a.all = a.other")
  expect office.desk.published == given.calculate()
  office.settle()
  expect office.formulas().map(formula => formula.id) == [4]
}
