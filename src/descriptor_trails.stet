// Traces each descriptor up the family tree, and gathers the copies of one open file in one
// finding. That takes three steps, which are in descriptors/:
//
// 1. `following` puts each descriptor on the trail of the nearest ancestor that has a copy. One
//    with no such ancestor is a *top*. `relatives` puts tops on one trail if they're evidence
//    against each other, by a fingerprint or a shared range.
// 2. `tops` judges whether each top is an heir too. A trail that then has no heir is dropped.
// 3. `merging` joins the remaining trails that are one leak, by their likeness and where they
//    begin.
//
// So copies that no ancestor has are put together twice. The first time needs evidence, since it
// can make a process an heir. The second only keeps a leak from being reported twice, and so needs
// less.
import ./descriptors/following
import ./descriptors/merging
import ./descriptors/tops { Judge }
import ./family { Family }
import ./findings { Finding, times_listed }

// `after_failure` says that the family is what's left of a launched daemon that failed.
pub fn trace(family: Family, after_failure: Bool = false) -> List<Finding> {
  // So a descriptor is never in two findings, or twice in one.
  claim every who: Int, number: Int {
    times_listed(result, who, number) <= family.times_open(who, number)
  }

  var (trails, traced) = following.follow(family)
  judge = Judge { family, traced, after_failure }
  for edit trail in trails {
    invariant every who: Int, number: Int {
      times_listed(trails, who, number) == family.times_open(who, number)
    }

    judge.judge_tops(edit trail)
  }

  leaks = findings.with_heirs(trails)
  labels =
    merging.label_leaks(family, leaks, is_stranded: (top, held) => judge.is_stranded(top, held))
  merging.merge(leaks, labels)
}
