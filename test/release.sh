#!/bin/sh
# Releases a program that uses the package, as its author would. That release proves the package's
# claims again, and has none of the proofs that are saved in proofs/found/.
set -eu

package=$PWD
scratch=$(mktemp -d)
trap 'rm -rf "$scratch"' EXIT

cd "$scratch"
stet new app tool >/dev/null
cd app
stet add "$package" ui/styletree >/dev/null

# Makes standard input the whole program, releases it, and runs the release.
release() {
  rm -rf src/* test proofs out
  cat >src/main.stet
  stet release >&2
  out/main
}

printed=$(awk '/^```/ { if (++fences == 2) exit; next } fences == 1' "$package/README.md" | release)
test "$printed" = "color: black, from rule 1
margin: 0, from rule 0"
echo "ok: README.md's first example is released"
