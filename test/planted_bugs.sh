#!/bin/sh
# Plants a bug at a time in a copy of the program, and checks that --every-word notices it.
set -eu

project=$(cd "$(dirname "$0")/.." && pwd)
copy=$(mktemp -d)
trap 'rm -rf "$copy"' EXIT
cd "$copy"

# Takes a file, an edit to it for sed, a pattern for the line that has to be printed, and any options.
plant() {
  cp -R "$project/package.stet" "$project/src" .
  sed "$2" "$project/$1" > "$1"
  if cmp -s "$project/$1" "$1"; then echo "$2 no longer changes $1"; exit 1; fi
  stet build src/main.stet --dev -o planted > built 2>&1 || { cat built; exit 1; }

  status=0
  ./planted --chains 130 --moves 30000 --neighbor 256K -m 8M -m 2560K -m 1M --every-word \
    ${4-} > report 2> errors || status=$?
  cat errors
  [ "$status" = 1 ] && [ ! -s report ] && [ "$(wc -l < errors)" -eq 1 ] &&
    grep -q "^superpages: bug: $3" errors || { echo "$2 ended with $status"; exit 1; }
}

# Pairs of chains write over each other's traces, in the ordinary run.
plant src/moves.stet 's|@traces + Int(chain)|@traces + Int(chain) / 2|' \
  'in 8M without the manager, the results were wrong'

# A demotion forgets that its pages were dirty.
plant src/page_tables.stet 's|[.][.]whole.entry,|& dirty: false,|' \
  'in 2560K with the manager, a word was wrong: '

# A freed page comes back from the backing store, which only the neighbor can see.
plant src/machine.stet '/@written_out.remove(page)/d' \
  'in 2560K with the manager, a word was wrong: .*, not 0$'

# The ordinary run's machines lose the one word that stands for a page.
plant src/machine/clock.stet '/@backing_store\[page\] = @ram/d' \
  'in 2560K without the manager, a word was wrong in the ordinary run'

race='--policy reserve --policy eager --policy copy'

# An eager superpage doesn't start as zeros.
plant src/machine/eager.stet \
  's|zero_frames(.*|&; @ram.words[first_frame..first_frame + extent.size.pages].fill(1)|' \
  'in 8M with the eager policy, a word was wrong in the ordinary run' "$race"

# Pages are moved without their words.
plant src/machine/copying.stet '/copy_frames(edit held.frames/d' \
  'in 8M with the copy policy, a word was wrong: ' "$race"

# The pages that an early promotion adds don't start as zeros.
plant src/machine/reserve.stet 's|zero_frames(.*|&; @ram.words[frame] = 1|' \
  'in 8M with the manager, a word was wrong in the ordinary run' '--promote-at 13'
