// superpages [OPTIONS]
//
// Runs a protein-folding workload on an invented machine, with and without a superpage manager, and
// compares the two.
import cli
import io
import ./amount { Amount }
import ./every_word
import ./experiment
import ./machine { FrameCount }
import ./report
import ./tlb { Capacity }
import ./workload { ChainCount, Plan, max_neighbor_pages }

// These run from plenty of memory for the default workload to far too little.
const default_memories = [64, 28, 22, 12].map(mebibytes => Amount { pages: 256 * mebibytes })

// Measures how many translation misses superpages save, as memory gets tight.
data Options {
  memory: List<Amount>,                       // physical memory (64M, 28M, 22M and 12M by default)
  tlb: Capacity = 32,                         // entries in the translation cache
  chains: ChainCount = 1024,                  // proteins to fold, at about 20K of memory each
  moves: Size = 1_000_000,                    // moves to try in all, at about 40 accesses each
  neighbor: Amount = Amount { pages: 2048 },  // another program's size, about half of it in use
  seed: u64 = 1,                              // the same seed gives the same report
  every_word: Bool,                           // check every word that's read (slower)
}
  where memory.all(amount => amount.pages > 0), "--memory must be at least 4K",
    neighbor.pages <= max_neighbor_pages, "--neighbor must be at most 1G"

Options is cli.Cli { memory as "-m --memory SIZE", neighbor as "--neighbor SIZE" }

fn main() -> u8 {
  // A report only says that every word was right if that check passed.
  claim before report.text(_, check) { check is :checksum or every_word.run returned _ }

  options = cli.read<Options>("superpages", prints_help: false) catch e {
    if e.reason is not :help { return cli.report(e) }
    return print(e.help.map(line => "{line}\n").join(""))
  }

  plan = Plan {
    chains: options.chains,
    moves: options.moves,
    neighbor_pages: options.neighbor.pages,
    seed: options.seed,
  }

  memories = if options.memory.is_empty() { default_memories } else { options.memory }
  frame_counts = memories.map(amount => FrameCount(amount.pages))
  if options.every_word {
    results = every_word.run(plan, frame_counts, options.tlb, [:reserve]) catch bug {
      return io.report(1, "superpages: bug: {bug}")
    }

    return print(report.text(results, :every_word))
  }

  results = experiment.run(plan, frame_counts, options.tlb, [:reserve]) catch e {
    amount = Amount { pages: e.config.frames }
    return io.report(
      1,
      "superpages: bug: with {amount}, the workload didn't read back what it wrote",
    )
  }

  print(report.text(results, :checksum))
}

// All of standard output goes through here. It returns the exit code.
fn print(text: Str) -> u8 {
  io.with_stdout(add => add(text)) catch e {
    return io.report(3, "superpages: the output is incomplete: {e}")
  }

  0
}
