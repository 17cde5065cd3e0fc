#!/bin/sh
# Releases the library for C, and runs its callers' tests. It runs in the package's folder.
set -eu

stet release --lib c telnet.stet -o dist/c

# The header is where a C programmer reads what's proved, so it has to agree with README.md.
grep -q 'Claims proved' dist/c/telnet.h
if grep -A1 'not proved\|claims are weak' dist/c/telnet.h; then exit 1; fi

# README.md's program prints what README.md says.
block() { sed -n "/^\`\`\`$1\$/,/^\`\`\`\$/p" README.md | sed '1d;$d'; }
block c > dist/example.c
cc -O2 -Wall -Wextra -Werror -iquote dist/c dist/example.c dist/c/libtelnet.a -pthread -o dist/example
test "$(dist/example | tr -d '\r')" = "$(block text)"

cc -O2 -Wall -Wextra -Werror -iquote dist/c hosts/c/check.c dist/c/libtelnet.a -pthread -o dist/check
dist/check

cc -O2 -Wall -Wextra -Werror -iquote dist/c hosts/c/server.c dist/c/libtelnet.a -pthread -o dist/server
python3 -B hosts/c/test_server.py dist/server
