import random
import ./period { Span }

// Returns a detail for some of three districts, whose episodes may differ in their times and
// shapes.
fn made_up_detail(edit rng: random.Rng) -> List<Member> {
  trend = story.Trend.all[rng.below(4)]
  shapes = story.Shape.all.filter(shape => trend != :fall or shape != :peak)
  rng.sample([0, 1, 2], rng.between(1, 3)).map(district => {
    start = rng.below(8)
    span = Span { start, end: start + 1 }
    shape = shapes[rng.below(shapes.size)]
    Member { district, episode: Episode { span, band: rng.below(5), trend, shape } }
  })
}

// Goes through the falls from the highest rank down, and moves the returns that rank below each.
fn slow_order(ranked: [List<Member>], worst_clean: Band, worst: Band) -> List<Size> {
  var order = List.filled_by(ranked.size, at => Size(at))
  for rank, fall in ranked {
    if fall[0].episode.trend != :fall { continue }
    at = order.find(rank) else panic("no detail is lost")
    moved = order[at..].filter(lower => ranked[lower].any(member => {
      Episode { shape, band, span, .. } = member.episode
      own = fall.first_where(fallen => fallen.district == member.district) else return false
      shape == :peak and worst_clean < band < worst and span.start > own.episode.span.start
    }))

    order = order[..at] + moved + order[at..].filter(lower => not moved.has(lower))
  }

  order
}

test "the order is that of moving each fall's returns in turn" (seed: u64) {
  var rng = random.new(seed)
  ranked = List.filled_by(rng.below(20), _ => made_up_detail(edit rng))
  worst_clean = rng.below(3)
  expect put_first(ranked, Smog { worst_clean, worst: 4 }) == slow_order(ranked, worst_clean, 4)
}
