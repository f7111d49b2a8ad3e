#!/bin/sh
# The decoder needs no buffer. No claim can be about the stack, so this builds the decoder as a
# firmware's library, and reads from its header how deep the compiler says that any call can go.
set -eu
here=$(dirname "$0")

stet build --lib c --freestanding "$here/firmware.stet" -o library

# An export "finishes" if it has no panic, heap use or recursion, so the figure is for every call.
grep -q '^#define firmware_stet_finishes_show ' library/firmware.h
bytes=$(awk '$2 == "firmware_stet_own_stack" { print $3 }' library/firmware.h)
echo "the decoder takes $bytes bytes of stack"
test "$bytes" -le 1024
