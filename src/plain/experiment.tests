// This folder is the plain simulator: a slow, obvious model of the machine and every policy, which
// says what the fast one's results have to be. So a rule has to change in both, and they mustn't
// share its code. It runs the word workload on each of its own machines, an access at a time.
import ../experiment { Comparison, Results, Run, Settings }
import ../machine { Config }
import ../policy { Policy }
import ./machine as plain_machine { Machine }
import ../words/memory { FlatMemory }
import ../words/workload as word_workload { Workload }

pub fn run(settings: Settings) -> Results {
  Settings { plan, memories, tlb_entries, policies, .. } = settings
  promote_at = settings.promote_at else 100
  workload = Workload.new(plan)
  var flat = FlatMemory.new(workload.space.pages())
  outcome = workload.run(edit flat)
  var comparisons = List<Comparison>(), accesses = Set<Int>()
  var managers: List<Policy?> = [none]
  for policy in policies { managers.push(policy) }
  for frames in memories {
    var runs = List<Run>()
    for policy in managers {
      config = Config { frames, tlb_entries, policy, promote_at }
      var machine = Machine.new(workload.space, config)
      expect workload.run(edit machine) == outcome
      accesses.add(machine.accesses)
      runs.push(Run {
        config,
        counts: machine.counts,
        allocator_counts: machine.allocator.counts,
        usage: machine.usage(),
      })
    }

    comparisons.push(Comparison { unmanaged: runs[0], managed: runs[1..] })
  }

  expect accesses.size == 1
  Results { settings, outcome, accesses: accesses.keys()[0], comparisons }
}
