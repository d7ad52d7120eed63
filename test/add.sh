#!/bin/sh
# Adds the library to a new project, and calls it from there. It starts in an empty folder.
#
# To check the line `must only panic explicitly`, `stet add` would prove the library again, which
# takes over a minute. So this adds a copy without that line, and slow/add.sh adds the real thing.
set -eu
project=$(cd "$(dirname "$0")/.." && pwd)

mkdir library
cp -R "$project"/*.stet "$project/src" "$project/examples" library
sed '/^must only panic explicitly$/d' "$project/marks.stet" > library/marks.stet

stet new app tool empty > /dev/null
cd app
stet add ../library school/marks

cat > src/main.stet <<'END'
import school/marks { BadObservations, Scheme }

const roots = """
  M1 method 1 way roots factorise
  N1 method 1 way roots complete
  A1 accuracy 2 needs M1 N1 implies M1 N1
  """

fn outcome(scheme: Scheme, student: Str) -> Text {
  score = marks.score(scheme, marks.read_observations(student)) catch BadObservations(bad) {
    return match bad.problems[0] {
      :implied_beside_wrong_way(omitted, wrong) => "{omitted.part}: {omitted.name} or {wrong.name}"
      else => "{bad.problems[0]}"
    }
  }

  "{score.earned} out of {scheme.available}"
}

fn main() {
  scheme = Scheme.new(marks.read_marks(roots))
  Console.print(outcome(scheme, "M1 correct\nA1 wrong"))
  Console.print(outcome(scheme, "M1 wrong\nN1 omitted\nA1 correct"))
}
END

stet build src/main.stet --dev -o caller
./caller > out
diff - out <<'END'
1 out of 3
roots: complete or factorise
END
