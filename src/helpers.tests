// Short ways to write marks and observations in tests. A list of ids is written as words, as in "M1
// M2".
import ./observations { Observation, Work }
import ./scheme { Mark }
import ./ways { Way }

pub fn ids(words: Str) -> Set<Text> { Set.of(words.words().map(word => copy word)) }

pub fn method(id: Str) -> Mark { Mark { id, kind: :method } }

pub fn accuracy(id: Str, needs: Str, follows: Str = "", implies: Str = "") -> Mark {
  Mark { id, kind: :accuracy, needs: ids(needs), follows: ids(follows), implies: ids(implies) }
}

pub fn dependent(id: Str, needs: Str) -> Mark { Mark { id, kind: :dependent, needs: ids(needs) } }

pub fn independent(id: Str, follows: Str = "") -> Mark {
  Mark { id, kind: :independent, follows: ids(follows) }
}

pub fn in_way(part: Str, name: Str, marks: [Mark]) -> List<Mark> {
  marks.map(mark => Mark { ..mark, way: Way { part, name } })
}

// A quadratic's roots can be found in two ways, and are then used.
pub fn roots() -> List<Mark> {
  factorise = [method("M1"), Mark { ..accuracy("A1", "M1", follows: "B1"), points: 2 }]
  complete = [method("N1"), dependent("N2", "N1"), accuracy("C1", "N2", follows: "B1")]
  [independent("B1")]
    + in_way("roots", "factorise", factorise)
    + in_way("roots", "complete", complete)
    + [dependent("D3", "M1 N2"), accuracy("A3", "D3", follows: "A1 C1")]
}

// Part a has the ways x and y, of two methods each.
pub fn two_by_two() -> List<Mark> {
  in_way("a", "x", [method("P1"), method("P2")]) + in_way("a", "y", [method("Q1"), method("Q2")])
}

pub fn following(sources: Str) -> Work { :follows(ids(sources)) }

pub fn saw(mark: Str, take work: Work) -> Observation { Observation { mark, work } }

// The same work at each of these steps.
pub fn saw_all(words: Str, work: Work) -> List<Observation> { ids(words).map(id => saw(id, work)) }
