# Reads the reports that the other scripts make. They load this file, which isn't a test itself.

# section REPORT START prints the paragraph that starts with those words, such as a titled table.
section() { sed -n "/^$2/,/^\$/p" "$1" | grep .; }

# figures REPORT TITLE HEADING prints a table's column, with a line of "MEMORY MANAGER FIGURE" for
# each row. In a table with no manager's column, the manager is "on".
figures() {
  section "$1" "$2" | sed '1d; s/^ *//' | awk -F '  +' -v heading="$3" '
    NR == 1 {
      for (at = 1; at <= NF; at++) if ($at == heading) found = at
      if (!found) { print "no column is headed " heading > "/dev/stderr"; exit 1 }
      columns = NF
      has_manager = $2 == "manager"
      next
    }
    {
      # Only the first row for a size of memory names it.
      missing = columns - NF
      if (!missing) memory = $1
      print memory, (has_manager ? $(2 - missing) : "on"), $(found - missing)
    }'
}

# figure REPORT TITLE HEADING MEMORY MANAGER prints one figure, as the report has it.
figure() { figures "$1" "$2" "$3" | sed -n "s/^$4 $5 //p" | grep .; }

# expect_rows COUNT REPORT TITLE HEADING CONDITION ends the script unless just that many rows meet
# an awk condition on `memory`, `manager` and the number `figure`.
expect_rows() {
  figures "$2" "$3" "$4" | tr -d ',%' |
    awk "{ memory = \$1; manager = \$2; figure = \$3 } $5 { rows++ } END { exit rows != $1 }" ||
    { echo "expected $1 of the rows of $3 to have $5, for \"$4\""; cat "$2"; exit 1; }
}
