// The districts, and how a group of them is named.
import json { Json }
import ./template { Name, Words }

pub type Names = List<Name> where is_distinct(it), "needs at least one name, and each only once"

fn is_distinct(names: [Name]) -> Bool { names.size > 0 and Set.of(names).size == names.size }

pub data Region { name: Name, districts: Names }

pub data Places {
  districts: Names,
  regions: List<Region> = [],  // These may overlap.
  comma: Words,                // This goes between the names in a list,
  last_comma: Words,           // and this before the last one.
}

pub Places is Json

pub type RegionError = unknown_district(region: Text, district: Text) | name_taken(Text)

pub RegionError is Shown {
  fn text(self) -> Text {
    match self {
      :unknown_district(region, district) =>
        "\"{region}\" has \"{district}\", which isn't a district"
      :name_taken(name) => "\"{name}\" is the name of two places"
    }
  }
}

pub fn Places.check_regions(self) {
  // So a name that's heard can mean only one place.
  claim succeeds == every at in 0..@regions.size { @is_sound_region(at) }

  districts = Set.of(@districts)
  var taken = Set.of(@districts)
  for at, region in @regions {
    invariant every done in 0..at { @is_sound_region(done) }
    invariant every name: Name {
      taken.has(name) == (@districts.has(name) or any done in 0..at { @regions[done].name == name })
    }

    if not taken.add(region.name) { fail RegionError.name_taken(region.name) }
    if region.districts.first_where(name => not districts.has(name)) is some(name) {
      fail RegionError.unknown_district(region.name, name)
    }
  }
}

// No district or earlier region has its name, and its districts are known.
pub spec fn Places.is_sound_region(self, at: Int) -> Bool {
  @regions.get(at) is some(region)
    and not @districts.has(region.name)
    and every earlier in 0..at { @regions[earlier].name != region.name }
    and every name in region.districts { @districts.has(name) }
}

// Names exactly these districts, as in "the south, Haidian and Shunyi".
pub fn Places.describe(self, districts: [Name]) -> Text {
  claim @stands_for(result, districts)

  Cover { regions, others } = cover(@regions, districts)
  names = regions.map(region => region.name) + others
  var text = ""
  for at, name in names {
    invariant text == @listed(names, at)

    if at > 0 {
      text.add(if at == names.size - 1 { @last_comma } else { @comma })
    }

    text.add(name)
  }

  text
}

// The words are a list of whole regions and single districts, which add up to just these districts.
pub spec fn Places.stands_for(self, words: [u8], districts: [Name]) -> Bool {
  opaque
  any named: Cover {
    names = named.regions.map(region => region.name) + named.others
    is_cover(named, @regions, districts) and words == @listed(names, names.size)
  }
}

// The first `count` names, with what goes between them.
spec fn Places.listed(self, names: [Name], count: Int) -> [u8] {
  name = names.get(count - 1) else return []
  if count == 1 { return name }
  @listed(names, count - 1) + (if count == names.size { @last_comma } else { @comma }) + name
}

data Cover { regions: List<Region>, others: List<Name> }

// Nothing is named that isn't meant, and nothing that's meant is left out.
spec fn is_cover(named: Cover, regions: [Region], districts: [Name]) -> Bool {
  every region in named.regions {
    regions.has(region) and every name in region.districts { districts.has(name) }
  }
    and every name in named.others { districts.has(name) }
    and every name in districts {
      named.others.has(name) or any region in named.regions { region.districts.has(name) }
    }
}

// Replaces districts by whole regions, largest first, where that saves a name.
fn cover(regions: [Region], districts: [Name]) -> Cover {
  claim is_cover(result, regions, districts)

  wanted = Set.of(districts)
  var chosen = List<Region>(), others = copy districts
  for region in regions.sorted_by(region => -region.districts.size) {
    if not region.districts.all(name => wanted.has(name)) { continue }
    rest = others.filter(name => not region.districts.has(name))
    if others.size - rest.size < 2 { continue }
    chosen.push(region)
    others = rest
  }

  Cover { regions: chosen, others }
}
