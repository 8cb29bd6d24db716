// The versions of one role's requirements.
import time { Date }
import ./records { Role }
import ./turns { no_turn }

pub type Versions { pub readonly oldest_first: List<Role> = [] }
  claim every i in 0..@oldest_first.size {
    every j in 0..i { @oldest_first[j].on < @oldest_first[i].on }
  }

pub fn Versions.new() -> Versions { Versions {} }

// Returns false, and does nothing, if there's already a version of that day.
pub fn Versions.add(edit self, role: Role) -> Bool {
  claim result == not (old @oldest_first).any(version => version.on == role.on)
  claim result or identical(self, old self)
  claim every version: Role {
    @oldest_first.has(version) == ((old @oldest_first).has(version) or (result and version == role))
  }

  if @oldest_first.any(version => version.on == role.on) { return false }
  @oldest_first.insert(@oldest_first.partition_point(version => version.on < role.on), role)
  true
}

// Returns the version that's in force on this day, if the role has begun.
pub fn Versions.on(self, day: Date) -> read Role? {
  claim (result is none) == @oldest_first.all(version => version.on > day)
  claim if result is some(role) { @is_current(role, day) }

  @oldest_first.last_where(version => version.on <= day)
}

// Returns the first later day on which a version begins.
pub fn Versions.next_turn(self, day: Date) -> Int {
  claim result > day.day_number()
  claim every later: Date {
    if day <= later and later.day_number() < result { identical(@on(later), @on(day)) }
  }

  next = @oldest_first.first_where(version => version.on > day) else return no_turn
  next.on.day_number()
}

// It has begun by this day, and no other has replaced it.
pub spec fn Versions.is_current(self, role: Role, day: Date) -> Bool {
  @oldest_first.has(role)
    and role.on <= day
    and every other in @oldest_first { other == role or other.on < role.on or other.on > day }
}
