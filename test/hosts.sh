#!/bin/sh
# Builds the library for C, and runs its callers' tests. It runs in the package's folder.
set -eu

stet build --lib c telnet.stet -o dist/c

cc -O2 -Wall -Wextra -Werror -iquote dist/c hosts/c/check.c dist/c/libtelnet.a -pthread -o dist/check
dist/check

cc -O2 -Wall -Wextra -Werror -iquote dist/c hosts/c/server.c dist/c/libtelnet.a -pthread -o dist/server
python3 -B hosts/c/test_server.py dist/server
