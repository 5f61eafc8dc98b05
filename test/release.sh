#!/bin/sh
# Releases a program that uses the package, as its author would. That release proves the package's
# claims again, and has none of the proofs that are saved in proofs/found/.
set -eu

package=$PWD
scratch=$(mktemp -d)
trap 'rm -rf "$scratch"' EXIT

cd "$scratch"
stet new app tool >/dev/null
cd app
stet add "$package" ui/styletree >/dev/null

# Makes standard input the whole program, releases it, and runs the release.
release() {
  rm -rf src/* test proofs out
  cat >src/main.stet
  stet release >&2
  out/main
}

# Prints one of README.md's blocks of a language, counting from 1.
block() {
  awk -v fence="\`\`\`$1" -v wanted="$2" '
    /^```/ { is_inside = $0 == fence && ++count == wanted; next }
    is_inside' "$package/README.md"
}

# Its whole programs come before its other code, and each is followed by what it prints.
for number in $(seq "$(grep -c '^fn main' "$package/README.md")"); do
  printed=$(block stet "$number" | release)
  test -n "$printed"
  test "$printed" = "$(block text "$number")"
  echo "ok: README.md's program $number is released, and prints what's shown"
done

# A release proves only what its program reaches, so each way of using the package is tried.
printed=$(sed 's|^import styletree|import ui/styletree|' "$package/demo/main.stet" | release)
test -n "$printed"
echo "ok: the demo is released, which compiles, saves, loads and walks"

# Releases a program that has these statements, and expects it to print that.
try_calls() {
  printed=$(printf 'import ui/styletree\n\nfn main() {\n%s\n}\n' "$1" | release)
  test "$printed" = "$2"
}

try_calls '  _ = styletree.Sheet.compile([styletree.Rule { selector: "+", properties: [] }]) catch e {
    Console.print("{e}")
  }' "the selector of rule 0 can't be read at byte 0"
echo "ok: so is a program that only compiles"

try_calls '  sheet = styletree.Sheet.load([]) catch e {
    Console.print("{e}")
    return
  }

  var resolver = styletree.Resolver.new(sheet, cache_bytes: 0)
  _ = resolver.resolve([styletree.Element { kind: "p", id: "a" }])
  resolver.enter(styletree.Element { kind: "b", attributes: [("k", "v")] })
  Console.print("{resolver.appearance().size} {resolver.depth()}")
  resolver.leave()' "these bytes aren't a compiled sheet"
echo "ok: and one that makes every call but compile"
