// The order of the houses, and so of who goes home.
import ./choir { Door, Singer, door_count }

// Each house is known by the singer who lives there.
pub type Route { pub readonly hosts: List<Singer> }
  claim @hosts.size == door_count
  claim every singer: Singer { @hosts.count(host => host == singer) == 1 }

// Returns none unless the route calls at every singer's house exactly once.
pub fn Route.through(hosts: [Singer]) -> Route? {
  if hosts.size != door_count { return none }
  if not Singer.all.all(singer => hosts.count(host => host == singer) == 1) { return none }
  Route { hosts }
}

// Makes `host`'s house the stop at `door`, and leaves the other houses in their order.
pub fn Route.move(edit self, host: Singer, door: Door) {
  claim @hosts[door] == host
  claim @hosts.filter(other => other != host) == (old @hosts).filter(other => other != host)

  var hosts = @hosts.filter(other => other != host)
  hosts.insert(door, host)
  @hosts = hosts
}

pub fn Route.door_of(self, host: Singer) -> Door {
  claim @hosts[result] == host

  @hosts.find(host) else panic("A route calls at every house.")
}

// A singer still sings at their own door, and then goes in.
pub fn Route.is_out(self, singer: Singer, door: Door) -> Bool { not @hosts[..door].has(singer) }
