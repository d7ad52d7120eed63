#!/bin/sh
# Adds the library to a new project, and calls it from there. It starts in an empty folder.
#
# To check the line `must only panic explicitly`, `stet add` would prove the library again, which
# takes over a minute. So this adds a copy without that line, and slow/add.sh adds the real thing.
set -eu
project=$(cd "$(dirname "$0")/.." && pwd)

mkdir library
cp -R "$project"/*.stet "$project/src" "$project/examples" library
sed '/^must only panic explicitly$/d' "$project/marks.stet" > library/marks.stet

stet new app tool empty > /dev/null
cd app
stet add ../library school/marks

cat > src/main.stet <<'END'
import school/marks { Scheme }

fn main() {
  scheme = Scheme.new(marks.read_marks("M1 method 1\nA1 accuracy 2 needs M1"))
  score = marks.score(scheme, marks.read_observations("M1 correct\nA1 wrong"))
  Console.print("{score.earned} out of {scheme.available}")
}
END

stet build src/main.stet --dev -o caller
./caller > out
diff - out <<'END'
1 out of 3
END
