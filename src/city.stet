// A city's zones and the trips between them, and the proof that their order doesn't matter.
import csv
import unicode
import ./numbers { NonNegative, Positive, Rupiah, UnsplitFare }

pub type Name = Text where not it.is_blank(), "can't be blank"

pub data Zone {
  name: Name,
  base_fare: UnsplitFare,          // The fare at which the zone's trips were counted.
  price_sensitivity: NonNegative,  // A fare that's 1% higher loses about this percent of requests.
}

Zone is csv.Csv { name as "zone" }

// Whether a fare loses any of the riders who ask for a ride at the base fare.
pub fn Zone.is_put_off_by(self, fare: Int) -> Bool {
  fare > @base_fare and @price_sensitivity > 0.0
}

pub data Route { trips_per_hour: NonNegative, minutes: Positive }

// `routes[from][to]` is there for every pair of zones, including a zone and itself.
pub data City { zones: List<Zone>, routes: List<List<Route>> }

pub spec fn names_differ(zones: [Zone]) -> Bool {
  every i in 0..zones.size {
    every j in 0..i {
      unicode.name_key(zones[i].name) != unicode.name_key(zones[j].name)
    }
  }
}

// The requests that start in a zone each hour, at its base fare.
pub fn City.base_requests(self, zone: Int) -> F64 {
  @routes[zone].sum(route => route.trips_per_hour)
}

pub fn City.base_fares(self) -> List<Rupiah> { @zones.map(zone => zone.base_fare) }

// The positions of the zones, in order of name. Names are compared as they're matched, so none tie.
pub fn City.name_order(self) -> List<Int> {
  claim is_permutation(result, range_list(0, @zones.size))
  claim every at in 1..result.size {
    unicode.name_key(@zones[result[at - 1]].name) <= unicode.name_key(@zones[result[at]].name)
  }

  List.filled_by(@zones.size, at => at).sorted_by(at => unicode.name_key(@zones[at].name))
}

// The same city, with the zone at `order[0]` first, and so on.
pub fn City.reordered(self, order: [Int]) -> City {
  claim result.zones.size == order.size and result.routes.size == order.size
  claim every at, from in order { identical(result.zones[at], @zones[from]) }
  claim every at, from in order {
    result.routes[at].size == order.size
      and every end, to in order { identical(result.routes[at][end], @routes[from][to]) }
  }

  City {
    zones: order.map(at => @zones[at]),
    routes: order.map(from => order.map(to => @routes[from][to])),
  }
}

pub fn City.in_name_order(self) -> City { @reordered(@name_order()) }

// However a city's zones are listed, it's the same city once they're in order of name.
pub proof fn listing_is_ignored(city: City, listing: [Int]) {
  spec positions = range_list(0, city.zones.size)

  require names_differ(city.zones), is_permutation(listing, positions)
  require city.reordered(listing).in_name_order() returns _, city.in_name_order() returns _
  require every zone in city.zones { unicode.name_key(zone.name) returns _ }

  claim identical(city.reordered(listing).in_name_order(), city.in_name_order())

  listed = city.reordered(listing)
  order = listed.name_order()
  keys = city.zones.map(zone => unicode.name_key(zone.name))
  prove every at in 0..listing.size {
    0 <= listing[at] < listing.size and 0 <= order[at] < listing.size
  }

  one_order_of_keys(keys, listing, city.name_order(), order)
  prove every at in 0..listing.size { listing[order[at]] == city.name_order()[at] }
  a = listed.reordered(order)
  b = city.reordered(city.name_order())
  prove identical(a.zones, b.zones)
  prove every at in 0..listing.size {
    every to in 0..listing.size { identical(a.routes[at][to], b.routes[at][to]) }
  }
}

// Keys that all differ have only one sorted order.
proof fn one_order_of_keys(keys: [Text], listing: [Int], order: [Int], listed_order: [Int]) {
  spec positions = range_list(0, keys.size)

  require is_permutation(listing, positions), is_permutation(order, positions)
  require is_permutation(listed_order, positions)
  require every i in 0..keys.size {
    every j in 0..i { keys[i] != keys[j] }
  }

  require every at in 1..keys.size { keys[order[at - 1]] <= keys[order[at]] }
  require every at in 1..keys.size {
    keys[listing[listed_order[at - 1]]] <= keys[listing[listed_order[at]]]
  }

  claim listed_order.map(at => listing[at]) == order

  permutation_map(listed_order, positions, at => listing[at])
  prove positions.map(at => listing[at]) == listing
  permutation_sorted(listed_order.map(at => listing[at]), order, (i, j) => keys[i] < keys[j])
}
