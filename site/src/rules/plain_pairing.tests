// A slow, plain model of how one month's differences are paired. It's written from README.md, and
// calls none of the code that it checks.
import ./share { Share }

// `excess` is the charge less the promise.
pub data Standing { grant: Text, excess: Share, is_within_dates: Bool }

pub type Kind = exact | split | near | excess | stray | shortfall
pub data Mistake { from: Text, to: Text, over: Share, under: Share, kind: Kind }
pub data Pair { mistake: Mistake, is_tied: Bool }

pub fn pair_up(
  month: [Standing],
  month_before: [Pair],
  months_after: [List<Standing>],
) -> List<Pair> {
  var pairs = List<Pair>()
  for kind in [Kind.exact, :split, :near] {
    left = month.filter(it => not pairs.any(pair => pair.mistake.names(it.grant)))
    candidates = candidates_of(kind, left).sorted_by(
      it => (
        it.distance(),
        not month.any(target => target.grant == it.to and target.is_within_dates),
        not month_before.any(pair => (pair.mistake.from, pair.mistake.to) == (it.from, it.to)),
        -(months_after.find_where(later => not it.is_in(later)) else months_after.size),
        it.from,
        it.to,
      )
    )

    pairs += if kind == :split { one_split(candidates) } else { one_to_one(candidates) }
  }

  pairs
}

fn candidates_of(kind: Kind, left: [Standing]) -> List<Mistake> {
  (overs, unders) = (left.filter(it => it.excess > 0), left.filter(it => it.excess < 0))
  var found = List<Mistake>()
  for source in overs {
    for target in unders {
      (over, under) = (source.excess, -target.excess)
      (smaller, larger) = (min(over, under), max(over, under))
      fits = match kind {
        :exact => over == under
        :split => over == -unders.sum(it => it.excess) or under == overs.sum(it => it.excess)
        :near => larger - smaller <= 2 and larger < smaller * 2
        :excess | :stray | :shortfall => false
      }

      if fits {
        found.push(Mistake { from: source.grant, to: target.grant, over, under, kind })
      }
    }
  }

  found
}

fn one_to_one(candidates: [Mistake]) -> List<Pair> {
  var pairs = List<Pair>()
  for mistake in candidates {
    if pairs.any(pair => pair.mistake.meets(mistake)) { continue }
    equals = candidates.count(it => it.meets(mistake) and it.distance() == mistake.distance())
    pairs.push(Pair { mistake, is_tied: equals > 1 })
  }

  pairs
}

fn one_split(candidates: [Mistake]) -> List<Pair> {
  best = candidates.first() else return []
  parts = candidates.filter(it => it.larger_side() == best.larger_side())
  parts.map(mistake => Pair { mistake, is_tied: parts.size < candidates.size })
}

fn Mistake.is_in(self, month: [Standing]) -> Bool {
  month.any(it => it.grant == @from and it.excess == @over)
    and month.any(it => it.grant == @to and it.excess == -@under)
}

fn Mistake.names(self, grant: Str) -> Bool { grant == @from or grant == @to }

fn Mistake.meets(self, other: Mistake) -> Bool { @names(other.from) or @names(other.to) }

fn Mistake.distance(self) -> Share { max(@over, @under) - min(@over, @under) }

fn Mistake.larger_side(self) -> Text {
  if @over > @under { @from } else { @to }
}
