// Uses the library without the command, or any files.
import /src/notation
import /src/observations { Observation }
import /src/report
import /src/scheme { Mark, Scheme }
import /src/scoring

fn main() {
  scheme = Scheme.new([
    Mark { id: "M1", kind: :method },
    Mark { id: "A1", kind: :accuracy, needs: Set.of(["M1"]) },
    Mark { id: "A2", kind: :accuracy, points: 2, needs: Set.of(["M1"]), follows: Set.of(["A1"]) },
  ])

  // Observations, like marks, can be built as values or read from text.
  var seen = notation.read_observations("M1 correct\nA1 wrong")
  seen.push(Observation { mark: "A2", work: :follows(Set.of(["A1"])) })

  score = scoring.score(scheme, seen)
  Console.print("{score.earned} out of {scheme.available}")
  Console.print("A2 is {report.reason(:accuracy, score.verdicts["A2"])}")
}
