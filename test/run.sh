#!/bin/sh
# Tests the output and exit codes of the built program, $PROGRAM. It runs in an empty folder.
set -eu

printf 'The lamp came broken. I paid $120 for it on Monday.\n' > ann.txt
printf '> The lamp came\n> broken. I paid $20 for it on Monday.\nFine.\n' > bob.txt
"$PROGRAM" ann.txt bob.txt > out
diff - out <<'END'
#1 ann.txt
  The lamp came broken. I paid $120 for it on Monday.

#2 bob.txt
= #1 ann.txt, 4 words: The lamp came broken.
! differs from #1 ann.txt
!   quoted: I paid [[$20]] for it on Monday.
!   source: I paid [[$120]] for it on Monday.
  Fine.
END

code=0
"$PROGRAM" missing 2> err || code=$?
test "$code" = 2
grep -qF 'no such file or folder' err
