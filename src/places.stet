// The districts, and how a group of them is named.
import json { Json }
import ./template { Name, Words }

pub type Names = List<Name> where is_distinct(it), "needs at least one name, and each only once"

fn is_distinct(names: [Name]) -> Bool { names.size > 0 and Set.of(names).size == names.size }

pub data Region { name: Name, districts: Names }

pub data Places {
  districts: Names,
  regions: List<Region> = [],  // These may overlap.
  comma: Words,                // This goes between the names in a list,
  last_comma: Words,           // and this before the last one.
}

pub Places is Json

pub type RegionError = unknown_district(region: Text, district: Text) | name_taken(Text)

pub RegionError is Shown {
  fn text(self) -> Text {
    match self {
      :unknown_district(region, district) =>
        "\"{region}\" has \"{district}\", which isn't a district"
      :name_taken(name) => "\"{name}\" is the name of two places"
    }
  }
}

pub fn Places.check_regions(self) {
  districts = Set.of(@districts)
  var taken = Set.of(@districts)
  for region in @regions {
    if not taken.add(region.name) { fail RegionError.name_taken(region.name) }
    if region.districts.first_where(name => not districts.has(name)) is some(name) {
      fail RegionError.unknown_district(region.name, name)
    }
  }
}

// Names exactly these districts, as in "the south, Haidian and Shunyi".
pub fn Places.describe(self, districts: [Name]) -> Text {
  Cover { regions, others } = cover(@regions, districts)
  names = regions.map(region => region.name) + others
  var text = ""
  for at, name in names {
    if at > 0 {
      text.add(if at == names.size - 1 { @last_comma } else { @comma })
    }

    text.add(name)
  }

  text
}

data Cover { regions: List<Region>, others: List<Name> }

// Replaces districts by whole regions, largest first, where that saves a name.
fn cover(regions: [Region], districts: [Name]) -> Cover {
  // Nothing is named that isn't meant, and nothing that's meant is left out.
  claim every region in result.regions {
    regions.has(region) and every name in region.districts { districts.has(name) }
  }

  claim every name in result.others { districts.has(name) }
  claim every name in districts {
    result.others.has(name) or any region in result.regions { region.districts.has(name) }
  }

  wanted = Set.of(districts)
  var chosen = List<Region>(), others = copy districts
  for region in regions.sorted_by(region => -region.districts.size) {
    if not region.districts.all(name => wanted.has(name)) { continue }
    rest = others.filter(name => not region.districts.has(name))
    if others.size - rest.size < 2 { continue }
    chosen.push(region)
    others = rest
  }

  Cover { regions: chosen, others }
}
