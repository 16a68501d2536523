// A set of the museum's objects.
import ./museum { ObjectId, object_count }

pub type Bits = u64 where it < 1 << object_count

pub data Shortlist { bits: Bits = 0 }

pub fn Shortlist.matching(is_member: fn(ObjectId) -> Bool) -> Shortlist {
  claim every id: ObjectId { result.has(id) == is_member(id) }

  var found = Shortlist {}
  for id in 0..object_count {
    if is_member(id) { found.bits |= u64(1) << id }
  }

  found
}

pub fn Shortlist.has(self, id: ObjectId) -> Bool { ((@bits >> id) & 1) == 1 }

pub fn Shortlist.is_empty(self) -> Bool {
  claim result == every id in 0..object_count { not @has(id) }

  @bits == 0
}

pub fn Shortlist.ids(self) -> List<ObjectId> {
  // Every object on the shortlist is listed once, and no other is.
  claim every id: ObjectId { result.has(id) == @has(id) }
  claim every at in 1..result.size { result[at - 1] < result[at] }

  var ids = List<ObjectId>()
  for id in 0..object_count {
    if @has(id) { ids.push(id) }
  }

  ids
}

pub fn Shortlist.has_all(self, objects: Shortlist) -> Bool {
  claim result == every id in 0..object_count {
    if objects.has(id) { @has(id) }
  }

  (@bits & objects.bits) == objects.bits
}

pub fn Shortlist.union(self, other: Shortlist) -> Shortlist {
  claim every id: ObjectId { result.has(id) == (@has(id) or other.has(id)) }

  Shortlist { bits: @bits | other.bits }
}

// Adds these objects, or removes them if they're all here already.
pub fn Shortlist.toggle(edit self, objects: Shortlist) {
  spec had_all = every id in 0..object_count {
    if objects.has(id) { (old @has(id)) }
  }

  claim every id: ObjectId {
    @has(id) == if objects.has(id) { not had_all } else { old @has(id) }
  }

  if @has_all(objects) { @bits &= ~objects.bits } else { @bits |= objects.bits }
}

test "a shortlist holds just what was put on it" (ids: List<ObjectId>) {
  expect Shortlist.matching(id => ids.has(id)).ids() == Set.of(ids).keys().sorted()
}

test "toggling completes a group before it removes it" {
  var list = Shortlist.matching(id => id is 0 | 49)
  list.toggle(Shortlist.matching(id => id < 2))
  expect list.ids() == [0, 1, 49]
  list.toggle(Shortlist.matching(id => id < 2))
  expect list.ids() == [49]
}
