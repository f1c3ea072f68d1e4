// The barcodes of the last 10,000 cartons to leave a cell's conveyor, and which of those were
// rejected or withdrawn.
import fnv
import ./cartons { Name }

const max_remembered = 10_000
const bucket_count = 127

data Departure {
  number: Size,  // How many cartons left before it.
  is_thrown_out: Bool = false,
}

type Bucket = Frozen<Map<Name, Departure>>

// Every request copies its cell. The copies share these buckets, and a change copies only one, so
// a request takes no longer for all that's remembered.
pub type Departures { count: Size = 0, buckets: [Bucket; bucket_count] }
  claim every bucket in @buckets {
    every _, departure in bucket.value { departure.number < @count }
  }

pub fn Departures.new() -> Departures {
  claim every id: Name { not result.has(id) }

  Departures { buckets: [Frozen.of(Map<Name, Departure>()); bucket_count] }
}

// A carton that's been forgotten stays in its bucket until another is added there.
fn Departures.find(self, id: Name) -> Departure? {
  departure = try @buckets[bucket_of(id)].get(id)
  if @count - departure.number <= max_remembered { departure } else { none }
}

// How many cartons have left since this one, if it's remembered.
pub spec fn Departures.age(self, id: Name) -> Int? { @count - 1 - (try @find(id)).number }

pub fn Departures.has(self, id: Name) -> Bool { @find(id) is not none }

pub fn Departures.is_thrown_out(self, id: Name) -> Bool { @find(id)?.is_thrown_out else false }

pub fn Departures.add(edit self, id: Name) {
  claim has_added(old self, self, id)
  claim every other: Name {
    @is_thrown_out(other) == (other != id and @has(other) and (old self).is_thrown_out(other))
  }

  number = @count
  @count += 1
  @buckets[bucket_of(id)].edit_value(bucket => {
    bucket.retain((_, earlier) => number - earlier.number < max_remembered)
    bucket[id] = Departure { number }
  })
}

// Records that a carton was rejected or withdrawn, if it's still remembered.
pub fn Departures.throw_out(edit self, id: Name) {
  claim every other: Name {
    @age(other) == (old self).age(other)
      and @is_thrown_out(other)
        == if other == id { @has(id) } else { (old self).is_thrown_out(other) }
  }

  claim if (old self).is_thrown_out(id) or not (old self).has(id) { identical(self, old self) }

  if @is_thrown_out(id) or not @has(id) { return }
  @buckets[bucket_of(id)].edit_value(bucket => {
    if edit bucket.get(id) is some(departure) { departure.is_thrown_out = true }
  })
}

// That carton is the newest, and another is forgotten only if it's the 10,000th to leave since.
pub spec fn has_added(before: Departures, after: Departures, newest: Name) -> Bool {
  every id: Name {
    if id == newest {
      after.age(id) == 0
    } else if before.age(id) is some(age) and age + 1 < 10_000 {
      after.age(id) == age + 1
    } else {
      not after.has(id)
    }
  }
}

fn bucket_of(id: Name) -> Size { fnv.hash_32(id) % bucket_count }
