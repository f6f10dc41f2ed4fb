// Finds the lasting rises and falls among a district's spells.
import ./bands { Band }
import ./period { Span }
import ./spells { Spell }

pub type Trend =
  | rise      // The air gets worse, and stays at least this bad.
  | fall      // It gets better, and stays at least this good.
  | steady    // It's in the band, but that's no lasting change.
  | at_times  // It only touches the band.

// How a spell compares with its neighbors. A step is between better air and worse.
pub type Shape = peak | trough | step

// A spell that has a forecast.
pub data Episode { span: Span, band: Band, trend: Trend, shape: Shape }
  where trend is not :fall or shape is not :peak

// A change is lasting if it holds for `lasting` hours in a row. Nothing is known of how the air
// changes across missing hours, so the story starts afresh after them.
pub fn episodes(levels: [Band?], all: [Spell], lasting: Int) -> List<Episode> {
  proved require every spell in all { spells.is_fair_spec(levels, spell.span, spell.band) }
  claim every episode in result {
    any spell in all { retells(episode, spell) }
  }

  claim every spell in all {
    spell.band is none or any episode in result { retells(episode, spell) }
  }

  claim every episode in result { earns_trend(levels, episode, lasting) }

  var told = List<Episode>()
  var settled: Band? = none  // This is the worst band to have lasted since the air last came down.
  for at, spell in all {
    band = spell.band else {
      settled = none
      continue
    }

    previous = all.get(at - 1)?.band else band
    next = all.get(at + 1)?.band else band
    span = spell.span
    lasted = worst_lasting(levels, span, band, lasting)
    lasts = lasted == band
    comes_down = band < (settled else band) and stays_at_most(levels, span.start, band, lasting)
    trend: Trend = if lasts and band > previous and band > (settled else previous) {
      :rise
    } else if comes_down and band < previous {
      :fall
    } else if lasts or levels[span.start..span.end].all(level => level == band) {
      :steady
    } else {
      :at_times
    }

    settled = if comes_down { band } else { spells.worse(settled, lasted) }
    told.push(Episode { span, band, trend, shape: shape_of(previous, band, next) })
  }

  told
}

pub spec fn retells(episode: Episode, spell: Spell) -> Bool {
  episode.span == spell.span and spell.band == episode.band
}

// A band that's only touched is neither a rise nor steady, and a fall has worse air to come from.
pub spec fn earns_trend(levels: [Band?], episode: Episode, lasting: Int) -> Bool {
  match episode.trend {
    :rise | :steady => lasts_in(levels, episode.span, episode.band, lasting)
    :fall => any level in levels { (level else 0) > episode.band }
    :at_times => true
  }
}

// The band fills the span, or a run of `lasting` hours that are at least that bad begins in it.
pub spec fn lasts_in(levels: [Band?], span: Span, band: Band, lasting: Int) -> Bool {
  every at in span.start..span.end { levels.get(at) is some(some(each)) and each == band }
    or any start in span.start..span.end {
      every at in start..start + lasting { levels.get(at) is some(some(each)) and each >= band }
    }
}

// Returns true if the air leaves this band for `lasting` hours in a row, and then comes back to it.
pub fn comes_and_goes(levels: [Band?], band: Band, lasting: Int) -> Bool {
  claim result == comes_and_goes_spec(levels, band, lasting)

  var latest: Size? = none
  for at, level in levels {
    invariant if latest is some(before) {
      before < at
        and levels[before] == band
        and every each in before + 1..at { levels[each] != band }
    } else {
      every each in 0..at { levels[each] != band }
    }

    if level != band { continue }
    if latest is some(before) and at - before - 1 >= lasting { return true }
    latest = at
  }

  false
}

pub spec fn comes_and_goes_spec(levels: [Band?], band: Band, lasting: Int) -> Bool {
  any left in 0..levels.size {
    any back in 0..levels.size { is_break(levels, band, left, back, lasting) }
  }
}

spec fn is_break(levels: [Band?], band: Band, left: Int, back: Int, lasting: Int) -> Bool {
  0 <= left < back < levels.size
    and back - left > lasting
    and levels[left] == band
    and levels[back] == band
    and every at in left + 1..back { levels[at] != band }
}

fn shape_of(previous: Band, band: Band, next: Band) -> Shape {
  if band >= max(previous, next) {
    :peak
  } else if band <= min(previous, next) {
    :trough
  } else {
    :step
  }
}

// A spell's own band may be just a spike, on top of a lower band that lasts.
fn worst_lasting(levels: [Band?], span: Span, top: Band, hours: Int) -> Band? {
  claim if result is some(band) { lasts_in(levels, span, band, hours) }

  for band in reverse 0..=top {
    if stays_at_least(levels, span, band, hours) { return band }
  }

  none
}

// The run has to begin in the span, but may go on into a worse spell.
fn stays_at_least(levels: [Band?], span: Span, band: Band, hours: Int) -> Bool {
  any start in span.start..span.end { stays(levels, start, hours, each => each >= band) }
}

pub fn stays_at_most(levels: [Band?], start: Size, band: Band, hours: Int) -> Bool {
  stays(levels, start, hours, each => each <= band)
}

fn stays(levels: [Band?], start: Size, hours: Int, test: fn(Band) -> Bool) -> Bool {
  hours <= levels.size - start
    and levels[start..start + hours].all(level => level is some(band) and test(band))
}
