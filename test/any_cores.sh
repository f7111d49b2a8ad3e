#!/bin/sh
# The bytes don't depend on the number of cores.
set -eu
python3 "$(dirname "$0")/helpers/artwork.py" 322 181

for runs in "" --runs; do
  "$PROGRAM" pack splash.bmp setup.bmp clouds.bmp --space 24K $runs --out many
  STET_CORES=1 "$PROGRAM" pack splash.bmp setup.bmp clouds.bmp --space 24K $runs --out one
  cmp many one
done
