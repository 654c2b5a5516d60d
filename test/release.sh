#!/bin/sh
# Releases programs that add the package, as a user's would, and runs them. Nothing else builds the
# package the way that an importer's release does.
set -eu

package=$PWD
scratch=$(mktemp -d)
trap 'rm -rf "$scratch"' EXIT
stet new "$scratch/app" tool empty >/dev/null
cd "$scratch/app"
stet add "$package" games/instead >/dev/null

# Takes a name and what the release should print, and reads the main program from standard input.
releases() {
  cat >src/main.stet
  if ! stet release >"$scratch/log" 2>&1; then
    cat "$scratch/log"
    echo "$1 wasn't released"
    exit 1
  fi

  printed=$(out/main)
  if [ "$printed" != "$2" ]; then
    echo "$1 printed: $printed"
    exit 1
  fi
}

awk '/^```/ { fences++; next } fences == 1' "$package/README.md" |
  releases "README.md's first example" "Which goes first: fury or shield?
4 damage to knight
Spent: shield"

releases "a float as a target" 2 <<'END'
import games/instead { Event, Pattern, Rule, Rulebook }

fn main() {
  var book = Rulebook<Text, F64> {}
  book.add("plate", Rule { when: Pattern {}, instead: :alter(:minus(3)) })
  progress = book.resolve(Event { kind: "damage", target: 0.5, amount: 5 })
  :done(outcome) = progress else panic("one rule can't tie")
  Console.print("{outcome.events.sum(event => event.amount)}")
}
END

releases "a target that's compared by its id" 2 <<'END'
import games/instead { Event, Pattern, Rule, Rulebook }

type Unit { id: Int, name: Text }

Unit is Equal {
  fn equals(self, other: Unit) -> Bool { @id == other.id }
}

fn main() {
  var book = Rulebook<Text, Unit> {}
  when = Pattern<Text, Unit> { targets: :only([Unit { id: 1, name: "knight" }]) }
  book.add("plate", Rule { when, instead: :alter(:minus(3)) })
  target = Unit { id: 1, name: "renamed" }
  progress = book.resolve(Event { kind: "damage", target, amount: 5 })
  :done(outcome) = progress else panic("one rule can't tie")
  Console.print("{outcome.events.sum(event => event.amount)}")
}
END

# This makes every call, with one value as both the kind and the target, and prints 4.
every_call='
import games/instead { Event, Pattern, Rule, Rulebook }

fn amount_taken<V: Owned + Copy + Equal>(value: V) -> Int {
  var book = Rulebook<V, V> {}
  when = Pattern<V, V> { kinds: :only([value]), targets: :only([value]) }
  book.add("fury", Rule { when, instead: :alter(:times(2)) })
  book.add("plate", Rule { when, instead: :alter(:minus(3)), charges: 1 })
  book.add("ward", Rule { when, instead: :prevent })
  _ = book.remove("ward")

  event = Event { kind: value, target: value, amount: 5 }
  :paused(shown) = book.preview(event) else return 0
  :paused(pause) = book.resolve(event) else return 0
  if not when.matches(event) or book.preview_choice(shown, "fury") is not :done(_) { return 0 }
  :done(outcome) = book.resume(pause, "plate") else return 0
  outcome.events.first()?.amount else 0
}

type Side = left | right
type Tree = leaf | pair(Tree, Tree)
data Nobody {}
data Spot { x: F64, y: F32 }

// Its `equals` can overflow, and holds of values that differ.
type Near { at: Int }

Near is Equal {
  fn equals(self, other: Near) -> Bool { (@at - other.at).abs() <= 1 }
}
'

releases "a program with many types of kind and target" "4 4 4 4 4 4 4 4 4 4 4" <<END
$every_call
fn main() {
  amounts = [
    amount_taken(7),
    amount_taken(0.5),
    amount_taken(Side.left),
    amount_taken(Tree.pair(:leaf, :leaf)),
    amount_taken(Nobody {}),
    amount_taken(Spot { x: 0.5, y: -0.0 }),
    amount_taken(Near { at: 7 }),
    amount_taken<Text?>(none),
    amount_taken(Set.of([1, 2])),
    amount_taken(Frozen.of((true, 'a'))),
    amount_taken(Rulebook<Text, F64> {}),
  ]

  Console.print(amounts.map(amount => "{amount}").join(" "))
}
END

# A claim about code that calls the package has its claims proved again, for the program's types.
releases "a program with a claim of its own" 4 <<END
$every_call
fn main() { Console.print("{claimed_amount()}") }

fn claimed_amount() -> Int {
  claim if succeeds { result >= 0 }

  amount_taken((Spot { x: 0.5, y: -0.0 }, Set.of([1, 2]), Tree.leaf))
}
END
