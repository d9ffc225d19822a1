#!/bin/sh
# Checks every word of the largest workload, with the built program, $PROGRAM. It needs about 6 GB.
set -eu

ordinary=$("$PROGRAM" --chains 65536 --neighbor 1G)
checked=$("$PROGRAM" --chains 65536 --neighbor 1G --every-word)
[ "$checked" = "$(echo "$ordinary" | sed '2s/the checksum of its pages/every word that it read/')" ]
