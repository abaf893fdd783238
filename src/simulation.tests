import ./budget as budgets
import ./samples { Sample }

// These keep a run short. The hand-written cases below go to the ends of the real ranges.
type SomeChance = Int where 0 <= it <= 50
type ShortTime = Int where 1 <= it <= 12
type SomeCrashes = Int where 0 <= it <= 60

fn totals_shown(
  sample: Sample,
  faults: Faults,
  crashes: CrashCount,
  pace: Pace,
  seed: Int,
) -> List<List<Value>> {
  given = budgets.parse(sample.text)
  directory = Directory.new(given.model, sample.departments)
  policy = Policy { capacity: directory.peak_load(given.model) + 4, window: 6 }
  run(given, Scenario { directory, policy, faults, crashes, pace, seed }).totals()
}

test "through crashes and network faults, every revision is shown once, exactly and in order" (
  seed: Int,
  loss: SomeChance,
  repeats: SomeChance,
  max_delay: ShortTime,
  pace: ShortTime,
  crashes: SomeCrashes,
) {
  sample = samples.sample(seed)
  expect totals_shown(sample, Faults { loss, repeats, max_delay }, crashes, pace, seed)
    == sample.totals
}

test "the harshest settings still give exact totals" {
  sample = samples.sample(each(1, 2))
  faults = Faults { loss: each(0, 90), repeats: 90, max_delay: each(1, 100) }
  expect totals_shown(sample, faults, each(0, 2000), each(0, 100), 1) == sample.totals
}
