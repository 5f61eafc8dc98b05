#!/bin/sh
# Releases a program that uses the package, as its author would. That release proves the package's
# claims again, and has none of the proofs that are saved in proofs/found/.
set -eu

package=$PWD
scratch=$(mktemp -d)
trap 'rm -rf "$scratch"' EXIT

cd "$scratch"
stet new app tool >/dev/null
cd app
stet add "$package" ui/styletree >/dev/null

# Makes standard input the whole program, releases it, and runs the release.
release() {
  rm -rf src/* test proofs out
  cat >src/main.stet
  stet release >&2
  out/main
}

printed=$(awk '/^```/ { if (++fences == 2) exit; next } fences == 1' "$package/README.md" | release)
test "$printed" = "color: black, from rule 1
margin: 0, from rule 0"
echo "ok: README.md's first example is released"

# A release proves only what its program reaches, so each way of using the package is tried.
printed=$(sed 's|^import styletree|import ui/styletree|' "$package/demo/main.stet" | release)
test -n "$printed"
echo "ok: so is the demo, which compiles, saves, loads and walks"

# Releases a program that has these statements, and expects it to print that.
try_calls() {
  printed=$(printf 'import ui/styletree\n\nfn main() {\n%s\n}\n' "$1" | release)
  test "$printed" = "$2"
}

try_calls '  _ = styletree.Sheet.compile([styletree.Rule { selector: "+", properties: [] }]) catch e {
    Console.print("{e}")
  }' "the selector of rule 0 can't be read at byte 0"
echo "ok: so is a program that only compiles"

try_calls '  sheet = styletree.Sheet.load([]) catch e {
    Console.print("{e}")
    return
  }

  var resolver = styletree.Resolver.new(sheet, cache_bytes: 0)
  _ = resolver.resolve([styletree.Element { kind: "p", id: "a" }])
  resolver.enter(styletree.Element { kind: "b", attributes: [("k", "v")] })
  Console.print("{resolver.appearance().size} {resolver.depth()}")
  resolver.leave()' "these bytes aren't a compiled sheet"
echo "ok: and one that makes every call but compile"
