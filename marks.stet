// Turns an exam marker's observations into method, accuracy, dependent and independent marks, and
// keeps follow-through credit. This is all that callers see. The work and its proofs are in src/.

pub module

// No scheme or student can cause a missing key or an overflow.
must only panic explicitly

import ./src/notation
import ./src/observations as observed
import ./src/report
import ./src/scheme as schemes
import ./src/scoring
import ./src/verdicts
import ./src/ways
import ./src/work

// What the examiner supplies. `Scheme.new` checks it.
pub type Scheme = schemes.Scheme
pub type Mark = schemes.Mark
pub type Kind = schemes.Kind
pub type Points = schemes.Points
pub type Way = ways.Way
pub type BadScheme = schemes.BadScheme
pub type Flaw = schemes.Flaw

// What the marker saw one student do.
pub type Observation = work.Observation
pub type Work = work.Work
pub type Sources = work.Sources
pub type BadObservations = observed.BadObservations
pub type Problem = observed.Problem

// What the student got, and why. A Score's `earned` is the total, which leaves out marks that were
// earned but set aside.
pub type Score = scoring.Score
pub type Verdict = verdicts.Verdict
pub type Merit = verdicts.Merit

// Why a text couldn't be read.
pub type BadNotation = notation.BadNotation
pub type BadLine = notation.BadLine
pub type Mistake = notation.Mistake

// Decides each of the scheme's marks, and the way that counts for each part. It fails if the
// observations have a gap, contradict each other, or would imply a way beside a wrong one.
pub fn score(scheme: Scheme, observations: [Observation]) -> Score fails BadObservations {
  scoring.score(scheme, observations)
}

// Reads a mark from each line, such as "A2 accuracy 1 needs M2 follows A1: The area is 30".
pub fn read_marks(text: Str) -> List<Mark> fails BadNotation { notation.read_marks(text) }

// Reads an observation from each line, such as "A2 follows A1: used 14 for the length".
pub fn read_observations(text: Str) -> List<Observation> fails BadNotation {
  notation.read_observations(text)
}

// A line for each mark but those of untried ways, in the examiner's order, and then the total.
pub fn mark_sheet(score: Score) -> Text { report.mark_sheet(score) }

// Says whether a mark of this kind was given, set aside, withheld or untried, and why.
pub fn reason(kind: Kind, verdict: Verdict) -> Text { report.reason(kind, verdict) }
