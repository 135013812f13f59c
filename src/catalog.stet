// The game's assets. They're numbered in alphabetical order, and other modules use those numbers.
import ./disc { ByteCount, Sectors, sector_bytes }

pub data Asset { name: Text, bytes: ByteCount }

// An empty asset takes a sector too, so that no two copies start at the same place.
pub fn Asset.sectors(self) -> Sectors {
  claim result >= 1 and result * sector_bytes >= @bytes
  claim result == 1 or (result - 1) * sector_bytes < @bytes

  max(@bytes.ceil_div(sector_bytes), 1)
}

pub type Catalog {
  pub readonly assets: List<Asset>,
  pub readonly name_bytes: Int,
  numbers: Map<Text, u32>,
}
  claim @name_bytes == @assets.sum(asset => asset.name.size)
  claim are_alphabetical(@assets)
  claim every number, asset in @assets { @numbers.get(asset.name) == number }
  claim every name, number in @numbers { @assets.get(number) is some(asset) and asset.name == name }

// No name comes twice, either.
pub spec fn are_alphabetical(assets: [Asset]) -> Bool {
  every j in 0..assets.size {
    every i in 0..j { assets[i].name < assets[j].name }
  }
}

pub type CatalogError = bad_line(Int) | listed_twice(Text)

CatalogError is Shown {
  fn text(self) -> Text {
    match self {
      :bad_line(line) => "line {line}: expected a size in bytes (under 8 TiB), a space and a name"
      :listed_twice(name) => "{name} is listed twice"
    }
  }
}

pub fn Catalog.new(take assets: List<Asset>) -> Catalog {
  claim if succeeds { is_permutation(result.assets, old assets) }
  claim if are_alphabetical(old assets) { succeeds and result.assets == old assets }

  assets.sort_by(asset => asset.name[..])
  var numbers = Map<Text, u32>()
  for number, asset in assets {
    invariant every earlier, known in assets[..number] { numbers.get(known.name) == earlier }
    invariant every name, earlier in numbers { earlier < number and assets[earlier].name == name }

    if numbers.has(asset.name) { fail CatalogError.listed_twice(asset.name) }
    numbers[asset.name] = u32(number)
  }

  name_bytes = assets.sum(asset => asset.name.size)
  Catalog { assets, name_bytes, numbers }
}

pub fn Catalog.find(self, name: Str) -> u32? {
  claim if result is some(number) {
    @assets.get(number) is some(asset) and asset.name == name
  } else {
    every asset in @assets { asset.name != name }
  }

  @numbers.get(name)
}

// Whether these numbers include every asset's.
pub fn Catalog.is_covered_by(self, numbers: [u32]) -> Bool {
  claim result == every asset in 0..@assets.size {
    any number in numbers { number == asset }
  }

  var is_seen = List.filled(@assets.size, false)
  for at, number in numbers {
    invariant every asset in 0..@assets.size {
      is_seen[asset] == any earlier in numbers[..at] { earlier == asset }
    }

    if number < is_seen.size { is_seen[number] = true }
  }

  not is_seen.has(false)
}

// Reads lines such as "4096 maps/cave.bsp", and skips blank ones.
pub fn parse_sizes(text: Str) -> Catalog {
  var assets = List<Asset>()
  for index, line in text.lines() {
    if line.is_blank() { continue }
    assets.push(parse_asset(line) else fail CatalogError.bad_line(index + 1))
  }

  Catalog(assets)
}

fn parse_asset(line: Str) -> Asset? {
  (digits, some(name)) = line.cut(' ') else return none
  if name.is_blank() { return none }
  Asset { name, bytes: try ByteCount.of(try digits.parse_digits(10)) }
}
