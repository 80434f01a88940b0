#!/bin/sh
# Gives the built program, $PROGRAM, input that no player would type. It runs in an empty folder.
set -eu

# A line of 10 MB, bytes that aren't UTF-8, and a last line that ends with CR LF.
{
  head -c 10000000 /dev/zero | tr '\0' 'x'
  printf '\nbid \377\376 \033[2J\nbid d3 d4 60\r\n'
} | "$PROGRAM" --town 1 > out
grep -qF "That isn't a command." out
grep -qF 'Junctions run from A1 to G5.' out
grep -qF 'You laid a narrow pipe in D3-D4 for 60.' out

# A line of 10 MB that's all second choices.
{
  printf 'bid d3 d4'
  yes ' or c3 d3' | head -n 1111111 | tr -d '\n'
} | "$PROGRAM" --town 1 > out
grep -qF 'Name one second choice' out

# Any number names a town.
"$PROGRAM" --town 9223372036854775807 < /dev/null | grep -F 'Warm houses: 0 of 42.' > /dev/null
"$PROGRAM" --town -1 < /dev/null | grep -F 'Warm houses: 0 of 42.' > /dev/null
