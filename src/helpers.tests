// Short ways to write marks and observations in tests. A list of ids is written as words, as in "M1
// M2".
import ./observations { Observation, Work }
import ./scheme { Mark }

pub fn ids(words: Str) -> Set<Text> { Set.of(words.words().map(word => copy word)) }

pub fn method(id: Str) -> Mark { Mark { id, kind: :method } }

pub fn accuracy(id: Str, needs: Str, follows: Str = "") -> Mark {
  Mark { id, kind: :accuracy, needs: ids(needs), follows: ids(follows) }
}

pub fn dependent(id: Str, needs: Str) -> Mark { Mark { id, kind: :dependent, needs: ids(needs) } }

pub fn independent(id: Str, follows: Str = "") -> Mark {
  Mark { id, kind: :independent, follows: ids(follows) }
}

pub fn following(sources: Str) -> Work { :follows(ids(sources)) }

pub fn saw(mark: Str, take work: Work) -> Observation { Observation { mark, work } }
