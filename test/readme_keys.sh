#!/bin/bash
# People build their remotes from README.md's examples. So every key there has to be 32 hex digits,
# and none may be used twice.
set -e -o pipefail
readme=$(dirname "$0")/../README.md

# A key is the word of eight bytes or more that follows TAKE or DRAW, and any seat.
keys=$(grep -oE '(TAKE|DRAW)( [0-9]+)? [^ `]{8,}' "$readme" | sed 's/.* //')

weak=$(sed -E '/^[0-9a-f]{32}$/d' <<< "$keys")
[ -z "$weak" ] || { echo "these keys aren't 32 hex digits:" $weak; exit 1; }

repeated=$(sort <<< "$keys" | uniq -d)
[ -z "$repeated" ] || { echo "these keys are used twice:" $repeated; exit 1; }
