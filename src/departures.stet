// The barcodes of the last 10,000 cartons to leave a cell's conveyor.
import fnv
import ./cartons { Name }

const max_remembered = 10_000
const bucket_count = 127

// Each barcode has the number of cartons that left before it.
type Bucket = Frozen<Map<Name, Int>>

// Every request copies its cell. The copies share these buckets, and a change copies only one, so
// a request takes no longer for all that's remembered.
pub type Departures {
  count: Size = 0,
  buckets: List<Bucket> = List.filled(bucket_count, Frozen.of(Map<Name, Int>())),
}
  claim @buckets.size == bucket_count
  claim every bucket in @buckets {
    every _, number in bucket.value { 0 <= number < @count }
  }

pub fn Departures.new() -> Departures {
  claim every id: Name { not result.has(id) }

  Departures {}
}

// How many cartons have left since this one, if it's remembered.
pub fn Departures.age(self, id: Name) -> Int? {
  age = @count - 1 - try @buckets[bucket_of(id)].get(id)
  if age < max_remembered { age } else { none }
}

pub fn Departures.has(self, id: Name) -> Bool { @age(id) is not none }

pub fn Departures.add(edit self, id: Name) {
  claim has_added(old self, self, id)

  number = @count
  @count += 1
  @buckets[bucket_of(id)].edit_value(bucket => {
    bucket.retain((_, earlier) => number - earlier < max_remembered)
    bucket[id] = number
  })
}

// That carton is the newest, and another is forgotten only if it's the 10,000th to leave since.
pub spec fn has_added(before: Departures, after: Departures, newest: Name) -> Bool {
  every id: Name {
    if id == newest {
      after.age(id) == 0
    } else if before.age(id) is some(age) and age + 1 < 10_000 {
      after.age(id) == age + 1
    } else {
      not after.has(id)
    }
  }
}

fn bucket_of(id: Name) -> Size { fnv.hash_32(id) % bucket_count }
