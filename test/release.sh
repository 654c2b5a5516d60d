#!/bin/sh
# Releases programs that add the package, as a user's would, and runs them. Nothing else builds the
# package the way that an importer's release does.
set -eu

package=$PWD
scratch=$(mktemp -d)
trap 'rm -rf "$scratch"' EXIT
stet new "$scratch/app" tool empty >/dev/null
cd "$scratch/app"
stet add "$package" games/instead >/dev/null

# Takes a name and what the release should print, and reads the main program from standard input.
releases() {
  cat >src/main.stet
  if ! stet release >"$scratch/log" 2>&1; then
    cat "$scratch/log"
    echo "$1 wasn't released"
    exit 1
  fi

  printed=$(out/main)
  if [ "$printed" != "$2" ]; then
    echo "$1 printed: $printed"
    exit 1
  fi
}

awk '/^```/ { fences++; next } fences == 1' "$package/README.md" |
  releases "README.md's first example" "Which goes first: fury or shield?
4 damage to knight
Spent: shield"

releases "a float as a target" 2 <<'END'
import games/instead { Event, Pattern, Rule, Rulebook }

fn main() {
  var book = Rulebook<Text, F64> {}
  book.add("plate", Rule { when: Pattern {}, instead: :alter(:minus(3)) })
  progress = book.resolve(Event { kind: "damage", target: 0.5, amount: 5 })
  :done(outcome) = progress else panic("one rule can't tie")
  Console.print("{outcome.events.sum(event => event.amount)}")
}
END

releases "a target that's compared by its id" 2 <<'END'
import games/instead { Event, Pattern, Rule, Rulebook }

type Unit { id: Int, name: Text }

Unit is Equal {
  fn equals(self, other: Unit) -> Bool { @id == other.id }
}

fn main() {
  var book = Rulebook<Text, Unit> {}
  when = Pattern<Text, Unit> { targets: :only([Unit { id: 1, name: "knight" }]) }
  book.add("plate", Rule { when, instead: :alter(:minus(3)) })
  target = Unit { id: 1, name: "renamed" }
  progress = book.resolve(Event { kind: "damage", target, amount: 5 })
  :done(outcome) = progress else panic("one rule can't tie")
  Console.print("{outcome.events.sum(event => event.amount)}")
}
END
