#!/bin/sh
# Releases a separate program that imports the package and says `must not panic`.
set -eu

package=$(pwd)
work=$(mktemp -d)
trap 'rm -rf "$work"' EXIT

stet new "$work/caller" tool empty
cd "$work/caller"
stet add "$package" web/mediatypes

cat > src/main.stet <<'END'
import web/mediatypes

must not panic

fn main() {
  ranking = mediatypes.negotiate("text/*;q=0.5, application/json", []) catch _ { return }
  Console.print("{ranking.accepted.size}")
}
END

stet release
