#!/bin/sh
# Releases programs that add this package, as a user would, and compares what they print. The
# package's own proofs don't show that this works, since each release checks its own type of level.
set -eu

package=$PWD
work=$(mktemp -d)
trap 'rm -rf "$work"' EXIT

# Prints README.md's nth code block in this language.
block() {
  awk -v fence="\`\`\`$1" -v n="$2" \
    '$0 == fence && ++seen == n { on = 1; next } on && $0 == "```" { exit } on' "$package/README.md"
}

stet new "$work/user" tool empty > /dev/null
cd "$work/user"
stet add "$package" local/hysteresis > /dev/null
rm -f src/main.tests

release_and_compare() {
  test -s ../expected
  stet release
  out/main > ../printed
  diff ../expected ../printed
}

for n in 1 2 3 4; do
  block stet $n > src/main.stet
  block text $n > ../expected
  release_and_compare
done

# The calls that the examples leave out, with levels that own memory, in a program that mustn't panic.
cat > src/main.stet <<'END'
must not panic

import local/hysteresis { Ladder, Rung, Tracker }

fn main() {
  wet = Rung<Text> { level: "wet", entry: 0.5, exit: 0.25, min_stay: 1s, exit_time: 2s }
  var tracker = Tracker.new(Ladder<Text>.new("dry", [wet]))
  _ = tracker.observe(Moment.epoch(), 0.75)
  later = Moment.epoch() + 600ms
  if tracker.gap("wet", later) is some(gap) {
    Console.print("{tracker.level()} for {tracker.stay_left(later)}, and until {gap.exit}")
  }

  _ = tracker.observe(later, 0.0)
  if tracker.run("wet", later) is some(run) { Console.print("drying for {run.left}") }

  again = Tracker.starting_at(tracker.ladder, tracker.level(), tracker.changed_at)
  Console.print("still {again.level()} for {again.stay_left(later)}")
  _ = Tracker.starting_at(tracker.ladder, "damp") catch error { Console.print("{error}") }
}
END
cat > ../expected <<'END'
wet for 400ms, and until 0.25
drying for 2s
still wet for 400ms
the level to start at isn't on the ladder
END
release_and_compare
