#!/bin/sh
# Releases README.md's example as a user would, with an operation that logs. No proof can look
# inside such an operation, so this fails if the package leaves a proof for its importers to make.
set -eu

package=$PWD
folder=$(mktemp -d)
trap 'rm -rf "$folder"' EXIT

stet new "$folder/user" tool empty
cd "$folder/user"
stet add "$package" scope/normalize
awk '
  /^```/ { is_code = ($0 == "```stet"); next }
  is_code { print }
  is_code && /fn reduce/ { print "    Log.line(\"reducing\")" }
' "$package/README.md" > src/main.stet

stet release
test "$(out/main 2> log)" = "number(42)
the same
expected number(7), found number(42)"
grep -q reducing log
