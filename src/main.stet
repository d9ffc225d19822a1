// superpages [OPTIONS]
//
// Runs a protein-folding workload on an invented machine, with and without a superpage manager, and
// compares the two. It can also race several of the manager's policies, and price them.
import cli
import io
import ./amount { Amount }
import ./every_word
import ./experiment { Settings }
import ./machine { FrameCount }
import ./policy { Percent, Policy }
import ./prices { Charge, Price, Prices }
import ./report { Check, Style }
import ./tlb { Capacity }
import ./workload { ChainCount, Plan, max_neighbor_pages }

// These run from plenty of memory for the default workload to far too little.
const default_memories = [64, 28, 22, 12].map(mebibytes => Amount { pages: 256 * mebibytes })

// Measures how many translation misses superpages save, as memory gets tight.
data Options {
  memory: List<Amount>,                       // physical memory (64M, 28M, 22M and 12M by default)
  tlb: Capacity = 32,                         // entries in the translation cache
  chains: ChainCount = 1024,                  // proteins to fold, at about 20K of memory each
  moves: Size = 1_000_000,                    // moves to try in all, at about 40 accesses each
  neighbor: Amount = Amount { pages: 2048 },  // another program's size, about half of it in use
  seed: u64 = 1,                              // the same seed gives the same report
  every_word: Bool,                           // check every word that's read (slower)
  policy: List<Policy>,                       // a way of making superpages to race and price

  // a price, in place of miss=30, fault=2000, zero=500, copy=1000 or transfer=50000
  cost: List<(Charge, Price)>,

  // promote a reserved extent once it's this full (100 by default)
  promote_at: Percent?,
}
  where memory.all(amount => amount.pages > 0), "--memory must be at least 4K",
    neighbor.pages <= max_neighbor_pages, "--neighbor must be at most 1G",
    Set.of(policy).size == policy.size, "--policy can't name a policy twice",
    Set.of(cost.map(chosen => chosen.0)).size == cost.size, "--cost can't set a price twice",
    promote_at is none or policy.is_empty() or policy.has(:reserve),
    "--promote-at needs reserve among the policies"

Options is cli.Cli {
  memory as "-m --memory SIZE",
  neighbor as "--neighbor SIZE",
  policy as "--policy NAME",
  cost as "--cost NAME=CYCLES",
  promote_at as "--promote-at PERCENT"
}

fn Options.settings(self) -> Settings {
  memories = if @memory.is_empty() { default_memories } else { @memory }
  Settings {
    plan: Plan { chains: @chains, moves: @moves, neighbor_pages: @neighbor.pages, seed: @seed },
    memories: memories.map(amount => FrameCount(amount.pages)),
    tlb_entries: @tlb,
    policies: if @policy.is_empty() { [:reserve] } else { @policy },
    promote_at: @promote_at,
  }
}

fn Options.style(self) -> Style {
  if @policy.is_empty() and @cost.is_empty() { :usual } else { :race(Prices { chosen: @cost }) }
}

fn main() -> u8 {
  // A report only says that every word was right if that check passed.
  claim before report.text(_, check, _) { check is :checksum or every_word.run returned _ }

  options = cli.read<Options>("superpages", reject_repeats: true, prints_help: false) catch e {
    if e.reason is not :help { return cli.report(e) }
    return print(e.help.map(line => "{line}\n").join(""))
  }

  style = options.style()
  check: Check = if options.every_word { :every_word } else { :checksum }
  results = match check {
    :checksum => experiment.run(options.settings())
    :every_word => every_word.run(options.settings())
  } catch e {
    message = match e {
      experiment.Corrupted(bug) => bug.message(is_race: style is :race(_))
      every_word.Bug(bug) => bug.message(is_race: style is :race(_))
    }

    return io.report(1, "superpages: bug: {message}")
  }

  print(report.text(results, check, style))
}

// All of standard output goes through here. It returns the exit code.
fn print(text: Str) -> u8 {
  io.with_stdout(add => add(text)) catch e {
    return io.report(3, "superpages: the output is incomplete: {e}")
  }

  0
}
