#!/bin/sh
# Runs README.md's example in a project that adds this package, and compares what it prints.
set -eu

package=$PWD
work=$(mktemp -d)
trap 'rm -rf "$work"' EXIT

# Prints README.md's first code block in this language.
block() {
  awk -v fence="\`\`\`$1" '$0 == fence { on = 1; next } on && $0 == "```" { exit } on' "$package/README.md"
}

stet new "$work/user" tool empty > /dev/null
cd "$work/user"
stet add "$package" local/hysteresis > /dev/null
rm -f src/main.tests
block stet > src/main.stet
block text > ../expected
test -s ../expected
stet run src/main.stet > ../printed
diff ../expected ../printed
