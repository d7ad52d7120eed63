// Uses the library without the command, or any files.
import marks { Mark, Observation, Scheme }

fn main() {
  scheme = Scheme.new([
    Mark { id: "M1", kind: :method },
    Mark { id: "A1", kind: :accuracy, needs: Set.of(["M1"]) },
    Mark { id: "A2", kind: :accuracy, points: 2, needs: Set.of(["M1"]), follows: Set.of(["A1"]) },
  ])

  // Observations, like marks, can be built as values or read from text.
  var seen = marks.read_observations("M1 correct\nA1 wrong")
  seen.push(Observation { mark: "A2", work: :follows(Set.of(["A1"])) })

  score = marks.score(scheme, seen)
  Console.print("{score.earned} out of {scheme.available}")
  Console.print("A2 is {marks.reason(:accuracy, score.verdicts["A2"])}")
}
