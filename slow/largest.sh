#!/bin/sh
# Checks every word of the largest workload, with the built program, $PROGRAM. It needs about 6 GB.
set -eu

for options in '' '-m 4G -m 1G --policy eager --policy copy' '-m 4G -m 1G --promote-at 1'; do
  ordinary=$("$PROGRAM" --chains 65536 --neighbor 1G $options)
  checked=$("$PROGRAM" --chains 65536 --neighbor 1G $options --every-word)
  [ "$checked" = "$(echo "$ordinary" | sed '2s/the checksum of its pages/every word that it read/')" ]
done
