# For the scripts that release a program as a user would. src/proofs/README.md says why they do.
set -euo pipefail

package=$(cd "$(dirname "${BASH_SOURCE[0]}")/.." && pwd)
scratch=$(mktemp -d)
trap 'rm -rf "$scratch"' EXIT

# Takes a name, what the program should print, and its source on standard input. Releases it from a
# fresh project, and checks that it prints that both when it's released and when it's simply run.
release() (
  echo "Releasing $1"
  cd "$scratch"
  stet new "$1" tool empty > /dev/null
  cd "$1"
  cat > src/main.stet
  stet add "$package" docs/numbering > /dev/null
  stet release --fresh -o out/main  # A proof that this machine has cached could hide the failure.
  out/main | diff <(echo "$2") -
  stet run | diff <(echo "$2") -
)

# Takes a name, the type of the items' values, two values, and any declarations that they need.
release_a_move() {
  release "$1" $'Payment 1\nScope 2' <<EOF
import docs/numbering { Counter, Item, Sequence }

${5:-}

fn main() {
  var book = Sequence<$2>.new([Counter { name: "clause" }])
  _ = book.push(Item { counter: "clause", value: $3 })
  _ = book.push(Item { counter: "clause", value: $4 })
  _ = book.move(0, 1, 1)
  for position in 0..book.size() {
    name = if book.item(position).value == ($3) { "Scope" } else { "Payment" }
    if book.label(position) is some(label) { Console.print("{name} {label}") }
  }
}
EOF
}
