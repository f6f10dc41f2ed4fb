// Short ways to write a district's hours in tests.
import ./alert_hours { Reading }
import ./bands { Band }
import ./district_hours { District }

// A digit is an hour in that band, and a dot is a missing one. A space ends a part of the day.
pub fn levels(picture: Str) -> List<Band?> {
  picture.replace(" ", "").bytes.map(mark => if mark == '.' { none } else { Int(mark - '0') })
}

// The period begins `from` hours into the picture.
pub fn readings(picture: Str, from: Int = 0) -> List<Reading> {
  var known = List<Reading>()
  for at, level in levels(picture) {
    if level is some(band) { known.push(Reading { hour: at - from, band }) }
  }

  known
}

pub fn part_starts(picture: Str) -> List<Bool> {
  var starts = List<Bool>()
  for part in picture.words() { starts.append(List.filled_by(part.size, at => at == 0)) }
  starts
}

// The districts are named A, B, C and so on.
pub fn districts(pictures: [Str]) -> List<District> {
  List.filled_by(pictures.size, at => {
    picture = pictures[at]
    District("{Char(u8('A' + at))}", readings(picture), levels(picture).size)
  })
}
