#!/bin/sh
# Proves that no call but receive, write and write_as changes paused text, including any that's
# added later. The C header lists a claim of this form as not proved even when it is, so it's put on
# a copy of the source, and not on what's released. This runs in the package's folder.
set -eu

claim='claim every pub method except [receive, write, write_as] { @pager.has_text_of(old @pager) }'

copy=$(mktemp -d)
trap 'rm -rf "$copy"' EXIT
cp -R ./*.stet ./*.tests display laws proofs protocol session tests "$copy"
sed "/^pub type Session {/,/^}/ s/^}/}\\
  $claim/" telnet.stet > "$copy/telnet.stet"
cd "$copy"

grep -qF "$claim" telnet.stet
stet prove --thorough
