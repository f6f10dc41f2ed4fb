// Ranks the smog's return ahead of its fall, so that shortening can't leave just the good news.
import ./bands { Band }
import ./merging { Member }
import ./story { Episode }

// `worst` is the lead's band.
pub data Smog { worst_clean: Band, worst: Band? }

// A peak in the lead's band needs no detail, since the lead tells of it.
fn Smog.peaks_in(self, episode: Episode) -> Bool {
  episode.shape is :peak and episode.band > @worst_clean and episode.band != @worst
}

// The episodes of one detail have the same trend, and a fall is never a peak.
fn is_fall(detail: [Member]) -> Bool { detail.any(member => member.episode.trend is :fall) }

spec fn is_return(detail: [Member], fall: [Member], smog: Smog) -> Bool {
  any member in fall { member.episode.trend is :fall }
    and every member in detail { member.episode.trend is not :fall }
    and any peak in detail {
      smog.peaks_in(peak.episode) and any fallen in fall {
        fallen.district == peak.district and fallen.episode.span.end <= peak.episode.span.start
      }
    }
}

// One district's part in the fall that has this rank.
data Fall { rank: Size, end: Size }

// `ranked` has the episodes of each detail, in order of rank. Returns their positions in a new
// order, in which each return has moved up to just ahead of the first of its falls.
pub fn put_first(ranked: [List<Member>], smog: Smog) -> List<Size> {
  claim every at in result { at < ranked.size }
  claim result.size == ranked.size and every at in 0..ranked.size { result.has(at) }
  claim every early, fall in result {
    every late in early..result.size { not is_return(ranked[result[late]], ranked[fall], smog) }
  }

  falls = falls_by_district(ranked)
  keys = List.filled_by(ranked.size, rank => {
    if is_fall(ranked[rank]) { (rank, 1) } else { (place_for(ranked[rank], rank, falls, smog), 0) }
  })

  List.filled_by(ranked.size, at => Size(at)).sorted_by(at => keys[at])
}

// Returns the rank of the first fall that the detail is a return of, unless its own is higher.
fn place_for(detail: [Member], rank: Size, falls: Map<Size, List<Fall>>, smog: Smog) -> Size {
  proved require are_in_order(falls)
  claim result <= rank
  claim every member in detail {
    if smog.peaks_in(member.episode) and falls.get(member.district) is some(own) {
      every fall in own {
        if fall.end <= member.episode.span.start { result <= fall.rank }
      }
    }
  }

  var place = rank
  for member in detail {
    if not smog.peaks_in(member.episode) { continue }
    own = falls.get(member.district) else continue
    first = own.first_where(fall => fall.end <= member.episode.span.start) else continue
    place = min(place, first.rank)
  }

  place
}

// Lists each district's falls in order of rank.
fn falls_by_district(ranked: [List<Member>]) -> Map<Size, List<Fall>> {
  claim are_in_order(result)
  claim every rank, detail in ranked {
    if is_fall(detail) {
      every member in detail { lists(result, member, rank) }
    }
  }

  var falls = Map<Size, List<Fall>>()
  for rank, detail in ranked {
    invariant are_in_order(falls) and every _, own in falls {
      every fall in own { fall.rank <= rank }
    }

    invariant every done in 0..rank {
      if is_fall(ranked[done]) {
        every member in ranked[done] { lists(falls, member, done) }
      }
    }

    if not is_fall(detail) { continue }
    for seen, member in detail {
      invariant are_in_order(falls) and every _, own in falls {
        every fall in own { fall.rank <= rank }
      }

      invariant every done in 0..rank {
        if is_fall(ranked[done]) {
          every each in ranked[done] { lists(falls, each, done) }
        }
      }

      invariant every at in 0..seen { lists(falls, detail[at], rank) }

      falls.get_or_insert(member.district, []).push(Fall { rank, end: member.episode.span.end })
    }
  }

  falls
}

spec fn are_in_order(falls: Map<Size, List<Fall>>) -> Bool {
  every _, own in falls {
    every at, fall in own {
      every earlier in 0..at { own[earlier].rank <= fall.rank }
    }
  }
}

spec fn lists(falls: Map<Size, List<Fall>>, member: Member, rank: Int) -> Bool {
  falls.get(member.district) is some(own)
    and any fall in own { fall.rank == rank and fall.end == member.episode.span.end }
}
