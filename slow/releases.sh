#!/usr/bin/env bash
# Releases README.md's examples, the demo, and a move with other types of value. That takes minutes,
# so the gate leaves it out. Run it after any change to the package's code or proofs.
source "$(dirname "$0")/../test/fresh_project.bash"

# The first example is a whole program, and the others go on with its main.
readme_examples() {
  awk '/^```/ { inside = /stet/; examples += inside; next }
    inside && examples > 1 { print (/./ ? "  " : "") $0 }
    inside && examples == 1 && $0 != "}"
    END { print "}" }' "$package/README.md"
}

readme_examples | release readme "refresh clause 0..3
refresh figure 3..4
Figure 2.1
[2]
[3]
see figure 1.1
undone: see figure 1.1
redone: see figure ???"

sed 's|^import numbering|import docs/numbering|' "$package/demo/main.stet" \
  | release demo "$(cd "$package" && stet run demo/main.stet)"

release_a_move numbers Int 1 2
release_a_move records Heading 'Heading { words: "Scope" }' 'Heading { words: "Payment" }' \
  'data Heading { words: Text }'
