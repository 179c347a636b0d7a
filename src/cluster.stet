// The shop's servers and the racks that they stand in.

// Racks are named by a letter, and the servers in one are numbered from 1, as in "b2".
pub type Rack = Int where 0 <= it < 26
pub type RackCount = Int where 2 <= it <= 26
pub type Position = u8 where it >= 1

pub data ServerId { rack: Rack, position: Position }

pub ServerId is Ordered

fn letter(rack: Rack) -> Char { Char(u8('a' + rack)) }

pub ServerId is Shown {
  fn text(self) -> Text { "{letter(@rack)}{@position}" }
}

// The servers that a planned restart or retirement takes down together.
pub type Group = server(ServerId) | rack(Rack)

pub fn Group.has(self, id: ServerId) -> Bool {
  claim result == (self == :server(id) or self == :rack(id.rack))

  match self {
    :server(only) => id == only
    :rack(rack) => id.rack == rack
  }
}

pub Group is Shown {
  fn text(self) -> Text {
    match self {
      :server(id) => "{id}"
      :rack(rack) => "rack {letter(rack)}"
    }
  }
}

pub data Cluster { racks: RackCount, per_rack: Position }

pub fn Cluster.size(self) -> Int { @racks * Int(@per_rack) }

pub spec fn Cluster.has(self, id: ServerId) -> Bool {
  id.rack < @racks and id.position <= @per_rack
}

pub fn Cluster.servers(self) -> List<ServerId> {
  claim every id: ServerId { result.has(id) == @has(id) }

  var servers = List<ServerId>()
  for rack in 0..@racks {
    for position in 1..=@per_rack { servers.push(ServerId { rack, position }) }
  }

  servers
}

pub fn Cluster.find(self, name: Str) -> ServerId? {
  @servers().first_where(server => "{server}" == name)
}

pub fn Cluster.find_rack(self, name: Str) -> Rack? {
  for rack in 0..@racks {
    if "{letter(rack)}" == name { return rack }
  }

  none
}

pub fn Cluster.is_majority(self, count: Size) -> Bool {
  // Any two majorities have a server in common.
  claim result == (count > @racks * @per_rack - count)

  count > @size() / 2
}

// Whether the servers that would be left are still a majority of them all.
pub fn Cluster.can_retire(self, count: Int) -> Bool {
  claim if count >= 0 { result == (@racks * @per_rack - count > count) }

  count < @size() - @size() / 2
}

test "servers are named by rack and position" {
  cluster = Cluster { racks: 2, per_rack: 2 }
  expect cluster.servers().map(server => "{server}").join(" ") == "a1 a2 b1 b2"
  expect cluster.find("b1") == ServerId { rack: 1, position: 1 }
  expect cluster.find("c1") is none
  expect cluster.is_majority(3) and not cluster.is_majority(2)
}

test "the largest cluster has names for all its servers" {
  servers = Cluster { racks: 26, per_rack: 255 }.servers()
  expect servers.size == 6630 and "{servers[6629]}" == "z255"
}
