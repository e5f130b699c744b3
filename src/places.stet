// The homes, schools and trades of Eldermouth. They're the same in every cemetery.
import ./lives { Place, Year, first_year, last_year }

pub table Quarter | title: Str   | streets: [Str; 3] {
  waterside       | "Waterside"  | ["Ferry Lane", "Eel Row", "Quay Street"]
  market          | "Oldmarket"  | ["High Street", "Pie Corner", "Glove Yard"]
  churchtown      | "Churchtown" | ["Bell Lane", "Yew Walk", "Friars Gate"]
  moorside        | "Moorside"   | ["Gorse Hill", "Drove Road", "Larks Rise"]
}

pub type Kind = home | almshouse | school | trade

pub data Site {
  name: Text,
  kind: Kind,
  quarter: Quarter,
  opens: Year = first_year,
  closes: Year = last_year,
  // What those who work here are called, and how many of them there's room for.
  job: Text = "",
  hands: Size = 0,
}

const houses_per_street = 9

pub const sites: List<Site> = institutions() + houses()

fn institutions() -> List<Site> {
  [
    school("Quay School", :waterside, 1700, last_year),
    trade("The Ferry", :waterside, "ferry hand", 5, first_year, 1932),
    trade("The Boatyard", :waterside, "shipwright", 8, first_year, last_year),
    trade("The Eel Traps", :waterside, "eel catcher", 7, first_year, 1890),
    trade("The Ropewalk", :waterside, "ropemaker", 7, 1590, 1911),
    trade("Custom House", :waterside, "tide waiter", 4, 1680, 1925),
    trade("The Cannery", :waterside, "packer", 10, 1885, 1990),
    trade("The Lifeboat", :waterside, "lifeboat hand", 5, 1860, last_year),

    school("Grammar School", :market, first_year, last_year),
    trade("The Three Herons", :market, "tapster", 6, first_year, last_year),
    trade("The Bakehouse", :market, "baker", 6, first_year, last_year),
    trade("The Tannery", :market, "tanner", 7, first_year, 1880),
    trade("The Apothecary", :market, "druggist", 3, 1620, last_year),
    trade("Courier Press", :market, "typesetter", 6, 1770, 2004),
    trade("The Lamp Office", :market, "lamplighter", 5, 1822, 1958),
    trade("The Exchange", :market, "telephonist", 6, 1902, 1971),

    school("Dame School", :churchtown, 1580, 1875),
    school("Board School", :churchtown, 1876, last_year),
    trade("St Orrin's", :churchtown, "bell ringer", 6, first_year, last_year),
    trade("The Manor", :churchtown, "servant", 9, first_year, 1939),
    trade("The Orchards", :churchtown, "gardener", 6, first_year, last_year),
    trade("The Chandlery", :churchtown, "candlemaker", 5, first_year, 1870),
    trade("The Infirmary", :churchtown, "nurse", 8, 1790, last_year),
    trade("The Regal", :churchtown, "projectionist", 3, 1921, 1984),
    Site { name: "The Almshouse", kind: :almshouse, quarter: :churchtown },

    school("Moor School", :moorside, 1810, last_year),
    trade("Highfold Farm", :moorside, "shepherd", 8, first_year, last_year),
    trade("The Windmill", :moorside, "miller", 4, first_year, 1953),
    trade("The Forge", :moorside, "blacksmith", 5, first_year, 1948),
    trade("The Quarry", :moorside, "stonecutter", 8, first_year, 1965),
    trade("Weaving Sheds", :moorside, "weaver", 10, 1640, 1977),
    trade("The Station", :moorside, "porter", 6, 1858, 1966),
  ]
}

fn school(name: Str, quarter: Quarter, opens: Year, closes: Year) -> Site {
  Site { name, kind: :school, quarter, opens, closes, job: "teacher", hands: 1 }
}

fn trade(name: Str, quarter: Quarter, job: Str, hands: Size, opens: Year, closes: Year) -> Site {
  Site { name, kind: :trade, quarter, opens, closes, job, hands }
}

fn houses() -> List<Site> {
  var built = List<Site>()
  for quarter in Quarter.all {
    for street in quarter.streets {
      for number in 1..=houses_per_street {
        built.push(Site { name: "{number} {street}", kind: :home, quarter })
      }
    }
  }

  built
}

pub fn site(place: Place) -> read Site { sites[place] }

pub fn Site.is_open(self, year: Year) -> Bool { @opens <= year <= @closes }

pub fn all_where(is_wanted: fn(Site) -> Bool) -> List<Place> {
  var found = List<Place>()
  for place, each_site in sites {
    if is_wanted(each_site) { found.push(u8(place)) }
  }

  found
}

pub fn named(name: Str) -> Place {
  u8(sites.find_where(each_site => each_site.name == name) else panic("{name} isn't in the town"))
}

test "every place can be told from the others by its name" {
  for place, each_site in sites { expect named(each_site.name) == place }
}
