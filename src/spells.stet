// Cuts a district's hours into spells, each of which can be described by one band.
import ./bands { Band }
import ./district_hours { District }
import ./period { Span }

// `band` is the worst in the span, or none if all its hours are missing.
pub data Spell { span: Span, band: Band? }

// Returns true if it's fair to describe the span by this band: none of its hours is missing or
// worse, and one is in the band. With no band, all of its hours have to be missing.
pub fn is_fair(levels: [Band?], span: Span, band: Band?) -> Bool {
  claim result == is_fair_spec(levels, span, band)

  if span.end > levels.size { return false }
  hours = levels[span.start..span.end]
  top = band else return hours.all(level => level is none)
  hours.has(top) and hours.all(level => level is some(each) and each <= top)
}

pub spec fn is_fair_spec(levels: [Band?], span: Span, band: Band?) -> Bool {
  span.end <= levels.size
    and every at in span.start..span.end { is_within(levels[at], band) }
    and any at in span.start..span.end { levels[at] == band }
}

spec fn is_within(level: Band?, band: Band?) -> Bool {
  if band is some(top) { level is some(each) and each <= top } else { level is none }
}

// The spells follow one another from the first hour up to `end`, and each is fair.
pub spec fn tile(levels: [Band?], spells: [Spell], end: Int) -> Bool {
  every spell in spells { is_fair_spec(levels, spell.span, spell.band) }
    and every at in 1..spells.size { spells[at - 1].span.end == spells[at].span.start }
    and if spells.size == 0 {
      end == 0
    } else {
      spells[0].span.start == 0 and spells[spells.size - 1].span.end == end
    }
}

// The band is reached in the span's first part of the day, and in its last.
pub spec fn snug(levels: [Band?], starts_part: [Bool], span: Span, band: Band?) -> Bool {
  begins_in(levels, starts_part, span.start, band) and ends_in(levels, starts_part, span.end, band)
}

pub spec fn begins_in(levels: [Band?], starts_part: [Bool], start: Int, band: Band?) -> Bool {
  any hour, level in levels {
    level == band and start <= hour and in_one_part(starts_part, start, hour + 1)
  }
}

pub spec fn ends_in(levels: [Band?], starts_part: [Bool], end: Int, band: Band?) -> Bool {
  any hour, level in levels {
    level == band and hour < end and in_one_part(starts_part, hour, end)
  }
}

pub spec fn in_one_part(starts_part: [Bool], start: Int, end: Int) -> Bool {
  every at, starts in starts_part {
    if start < at < end { not starts }
  }
}

// Every hour is in one spell. Spells change where a part of the day starts, and at the edges of
// missing hours. A dip of less than `lasting` hours doesn't interrupt one.
pub fn find(levels: [Band?], starts_part: [Bool], lasting: Int) -> List<Spell> {
  require starts_part.size == levels.size
  claim tile(levels, result, levels.size)
  claim every spell in result { snug(levels, starts_part, spell.span, spell.band) }

  var spells = List<Spell>()
  pieces = by_part(levels, starts_part)
  for at, piece in pieces {
    invariant tile(levels, spells, if at == 0 { 0 } else { pieces[at - 1].span.end })
    invariant every spell in spells { snug(levels, starts_part, spell.span, spell.band) }

    kept = spells.size - continued(spells, piece, lasting)
    start = if kept < spells.size { spells[kept].span.start } else { piece.span.start }
    proof joins(levels, spells, kept, piece.span.start, piece.band)
    spells.truncate(kept)
    spells.push(Spell { span: Span { start, end: piece.span.end }, band: piece.band })
  }

  spells
}

// Returns how many of the latest spells are really the beginning of this piece.
fn continued(spells: [Spell], piece: Spell, lasting: Int) -> Int {
  claim 0 <= result <= spells.size
  claim if result > 0 { spells[spells.size - result].band == piece.band }
  claim every at in spells.size - result..spells.size { is_within(spells[at].band, piece.band) }

  for at, spell in reverse spells {
    if spell.band == piece.band { return spells.size - at }
    (some(low), some(high)) = (spell.band, piece.band) else break
    if low > high or piece.span.start - spell.span.start >= lasting { break }
  }

  0
}

fn by_part(levels: [Band?], starts_part: [Bool]) -> List<Spell> {
  require starts_part.size == levels.size
  claim tile(levels, result, levels.size)
  claim every piece in result { in_one_part(starts_part, piece.span.start, piece.span.end) }

  var pieces = List<Spell>()
  for at, level in levels {
    var piece = Spell { span: Span { start: at, end: at + 1 }, band: level }
    if at > 0 and not starts_part[at] and (level is none) == (levels[at - 1] is none) {
      open = pieces.pop() else panic("the hour before is in a piece")
      piece = Spell { span: open.span.hull(piece.span), band: worse(open.band, level) }
    }

    pieces.push(piece)
  }

  pieces
}

pub fn worse(a: Band?, b: Band?) -> Band? { max(a else return b, b else return a) }

pub proof fn has_every_hour(levels: [Band?], spells: [Spell], end: Int) {
  require tile(levels, spells, end)
  claim every hour in 0..end {
    any spell in spells { spell.span.has(hour) }
  }

  if spells.last() is some(last) {
    has_every_hour(levels, spells[..spells.size - 1], last.span.start)
  }
}

// If the spells from `first` on are all within a band, so are their hours.
proof fn joins(levels: [Band?], spells: [Spell], first: Int, end: Int, band: Band?) {
  require tile(levels, spells, end), 0 <= first <= spells.size
  require every at in first..spells.size { is_within(spells[at].band, band) }
  decreases spells.size - first
  claim if first < spells.size {
    spells[first].span.end <= end
      and every hour in spells[first].span.start..end { is_within(levels[hour], band) }
  }

  if first < spells.size { joins(levels, spells, first + 1, end, band) }
}

pub spec fn are_timelines(districts: [District], timelines: [List<Spell>]) -> Bool {
  timelines.size == districts.size and every at, district in districts {
    tile(district.levels, timelines[at], district.levels.size)
  }
}
