// Which zones water can pass between.

pub type Adjacency { neighbors: Map<Text, Set<Text>> }
  claim every a: Text, b: Text { @are_adjacent(a, b) == @are_adjacent(b, a) }

pub spec fn Adjacency.are_adjacent(self, a: Text, b: Text) -> Bool {
  @neighbors.get(a) is some(neighbors) and neighbors.has(b)
}

pub fn Adjacency.new() -> Adjacency {
  claim every a: Text, b: Text { not result.are_adjacent(a, b) }

  Adjacency { neighbors: Map() }
}

// Makes each of the two zones a neighbor of the other.
pub fn Adjacency.connect(edit self, a: Text, b: Text) {
  claim every x: Text, y: Text {
    @are_adjacent(x, y)
      == ((old self).are_adjacent(x, y) or (x == a and y == b) or (x == b and y == a))
  }

  @neighbors.get_or_insert(a, Set()).add(b)
  @neighbors.get_or_insert(b, Set()).add(a)
}

// Returns the zone itself and its neighbors.
pub fn Adjacency.around(self, zone: Text) -> List<Text> {
  claim every other: Text {
    result.has(other) == (other == zone or @are_adjacent(zone, other))
  }

  var zones: List<Text> = [zone]
  if @neighbors.get(zone) is some(neighbors) { zones.append(neighbors.keys()) }
  zones
}
