// What was decided about one mark, and why.
//
// A mark is earned by good or implied work whose needs are met. It's then given, unless it's set
// aside because another way counts. A mark that was tried and not earned is withheld, or lost.
import ./scheme { Mark }
import ./ways { Way }
import ./work { Work, deserves }

// What a step's work is worth, leaving aside the marks that it needs.
pub type Merit =
  | correct
  | followed_through(Set<Text>)  // correct work on the wrong values from these marks
  // The step was omitted, but these results imply it, in the examiner's order.
  | implied(Set<Text>)
  // The result rests on these wrong values, and the scheme doesn't allow it.
  | not_allowed(Set<Text>)
  | wrong
  | omitted
  | untried  // The step is in a way that has no observations.

// Why a mark was given, set aside or withheld, or that its way was untried.
pub data Verdict {
  merit: Merit,
  // The marks that this one needs and that were withheld, but none in a part where its needs were
  // met.
  unmet: Set<Text>,
  unmet_ways: Map<Text, Way> = Map(),  // the way of each of those that has one
  counts_instead: Text? = none,        // the name of the way that counts, if the mark is in another
}

pub fn Verdict.is_earned(self) -> Bool {
  (@merit is :correct | :followed_through(_) | :implied(_)) and @unmet.is_empty()
}

pub fn Verdict.is_given(self) -> Bool { @is_earned() and @counts_instead is none }

pub fn Verdict.is_set_aside(self) -> Bool { @is_earned() and @counts_instead is not none }

pub fn Verdict.is_withheld(self) -> Bool { @merit is not :untried and not @is_earned() }

pub fn is_given(verdicts: Map<Text, Verdict>, id: Str) -> Bool {
  verdicts.get(id) is some(verdict) and verdict.is_given()
}

pub fn is_earned(verdicts: Map<Text, Verdict>, id: Str) -> Bool {
  verdicts.get(id) is some(verdict) and verdict.is_earned()
}

pub fn is_tried_mark(verdicts: Map<Text, Verdict>, id: Str) -> Bool {
  verdicts.get(id) is some(verdict) and verdict.merit is not :untried
}

// Whether `after` has all the verdicts of `before`, leaving aside which way counts.
pub spec fn keeps_verdicts(before: Map<Text, Verdict>, after: Map<Text, Verdict>) -> Bool {
  every id, verdict in before {
    after.has(id)
      and identical(after[id].merit, verdict.merit)
      and identical(after[id].unmet, verdict.unmet)
      and identical(after[id].unmet_ways, verdict.unmet_ways)
  }
}

pub spec fn names_implier(merit: Merit, answer: Text) -> Bool {
  merit is :implied(results) and results.has(answer)
}

// When each merit is the true one. `merit_of` is checked against this, so they mustn't share code.
pub spec fn is_merit_of(merit: Merit, mark: Mark, work: Work) -> Bool {
  match merit {
    :correct => work is :correct
    :wrong => work is :wrong
    :omitted => work is :omitted
    :implied(results) => work is :omitted and not results.is_empty()
    :untried => false
    :followed_through(named) =>
      work is :follows(sources) and deserves(mark, work) and named == sources
    :not_allowed(named) => work is :follows(sources)
      and not deserves(mark, work)
      and every id: Text {
        named.has(id) == (sources.has(id) and not mark.follows.has(id))
      }
  }
}

pub fn merit_of(mark: Mark, work: Work) -> Merit {
  claim (result is :correct | :followed_through(_)) == deserves(mark, work)
  claim is_merit_of(result, mark, work) and result is not :implied(_)

  match work {
    :correct => :correct
    :wrong => :wrong
    :omitted => :omitted
    :follows(sources) if mark.kind.is_result() and not mark.follows.has_all(sources) =>
      :not_allowed(sources.difference(mark.follows))
    :follows(sources) => :followed_through(sources)
  }
}
