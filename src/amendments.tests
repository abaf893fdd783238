import ./amended_samples { amended }
import ./budget_file

test "a rewrite affects only the links that come and go, and the totals that they make" {
  given = budget_file.parse("""
    a.x = 1
    a.p = a.x
    a.q = a.x
    a.all = a.x + a.p
    edit a.all = a.x + a.q
    """)

  var model = copy given.model
  expect amend(edit model, given.rounds[1]) == Map.of_pairs([
    (CellId(1), Effect { gained: [:desk], lost: Set.of([Subscriber.formula(3)]) }),
    (2, Effect { gained: [:formula(3)], lost: Set.of([Subscriber.desk]) }),
    (3, Effect { definition: given.rounds[1].redefined[3] }),
  ])
}

test "the effects turn each revision's links into the next one's" (seed: Int) {
  sample = amended(seed)
  given = budget_file.parse(sample.text)
  var model = copy given.model, links = copy sample.links[0]
  for revision, round in given.rounds {
    for cell, effect in amend(edit model, round) {
      for subscriber in effect.gained {
        if subscriber is :formula(reader) { expect links.add((cell, reader)) }
      }

      for subscriber in effect.lost {
        if subscriber is :formula(reader) { expect links.swap_remove((cell, reader)) }
      }
    }

    expect links == sample.links[revision]
  }
}
