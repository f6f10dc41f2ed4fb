// The forecasters' severity bands.
import json { Json }
import ./template { Name }

// A band's position in the scale. A higher one is worse.
pub type Band = Size

// A band takes the values above the one before it, up to and including `up_to`.
pub data Step { name: Name, up_to: F64? }

pub Step is Json

pub type Scale = List<Step>
  where is_scale(it),
    "needs different names, and a rising up_to on each band but the last, which has none"

fn is_scale(steps: [Step]) -> Bool {
  worst = steps.last() else return false
  tops = steps.filter_map(step => step.up_to)
  worst.up_to is none
    and tops.size == steps.size - 1
    and tops.all(top => top >= 0.0 and top.is_finite())
    and every at in 1..tops.size { tops[at - 1] < tops[at] }
    and Set.of(steps.map(step => step.name)).size == steps.size
}

pub fn band_of(scale: Scale, value: F64) -> Band {
  claim result < scale.size
  claim if scale[result].up_to is some(top) { not value > top }
  claim every at in 0..result { scale[at].up_to is some(top) and value > top }

  scale.find_where(step => not (step.up_to is some(top) and value > top))
    else panic("the last band has no top")
}
