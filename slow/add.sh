#!/bin/sh
# Adds the library to a new project, as its users would, and calls it from there. That proves
# the library again, which takes about two minutes, so run `stet prove` first, and then this by hand.
set -eu
library=$(cd "$(dirname "$0")/.." && pwd)
folder=$(mktemp -d)
trap 'rm -rf "$folder"' EXIT
cd "$folder"

stet new app tool empty > /dev/null
cd app
stet add "$library" school/marks

cat > src/main.stet <<'END'
import school/marks { BadNotation, BadObservations, BadScheme, Mark, Scheme, Way }

fn outcome(scheme: Str, student: Str) -> Text {
  score = marks.score(Scheme.new(marks.read_marks(scheme)), marks.read_observations(student))
    catch e {
      return match e {
        BadNotation(bad) => "{bad.lines[0]}"
        BadScheme(bad) => "{bad.flaws[0]}"
        BadObservations(bad) => "{bad.problems[0]}"
      }
    }

  "{marks.mark_sheet(score).lines()[1]} ({marks.reason(:method, score.verdicts["M1"])})"
}

fn two_ways() -> Text {
  scheme = Scheme.new([
    Mark { id: "M1", kind: :method, way: Way { part: "roots", name: "solve" } },
    Mark { id: "B1", kind: :independent, way: Way { part: "roots", name: "guess" } },
  ])

  score = marks.score(scheme, marks.read_observations("M1 correct\nB1 correct"))
  counted = score.counted_way("roots") else "nothing"
  "{counted} {score.is_set_aside("M1")} {score.is_given("M1")} {score.points("M1")}"
}

fn answers_alone() -> Text {
  first: Set<Text> = Set.of(["M1"])
  both: Set<Text> = Set.of(["M1", "D2"])
  scheme = Scheme.new([
    Mark { id: "B1", kind: :independent },
    Mark { id: "M1", kind: :method },
    Mark { id: "A1", kind: :accuracy, needs: first, implies: first, follows: Set.of(["B1"]) },
    Mark { id: "D2", kind: :dependent, needs: first },
    Mark { id: "A2", kind: :accuracy, points: 2, needs: both, implies: both },
  ])

  seen = marks.read_observations("B1 correct\nM1 omitted\nA1 correct\nD2 omitted\nA2 correct")
  score = marks.score(scheme, seen)
  :implied(results) = score.verdicts["M1"].merit else return "not implied"
  "{score.is_given("M1")} {score.points("M1")} {results.keys().join(" ")}"
}

fn main() {
  Console.print(outcome("M1 method 2", "M1 correct"))
  Console.print(outcome("M1 bonus 2", ""))
  Console.print(outcome("D1 dependent 1 needs D1", ""))
  Console.print(outcome("M1 method 2", "M1 correct\nM1 wrong"))
  Console.print(two_ways())
  Console.print(answers_alone())
}
END

stet build src/main.stet --dev -o caller
./caller > out
diff - out <<'END'
Total    2/2 (given: valid method)
line 1: expected method, accuracy, dependent or independent, but found bonus
circular dependency: D1 -> D1
M1 has observations that contradict each other
guess true false 0
true 1 A1 A2
END
