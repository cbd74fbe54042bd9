// Which zones water can pass between.

pub type Adjacency { neighbors: Map<Text, Set<Text>> }

pub fn Adjacency.new() -> Adjacency { Adjacency { neighbors: Map() } }

// Makes each of the two zones a neighbor of the other.
pub fn Adjacency.connect(edit self, a: Str, b: Str) {
  @neighbors.get_or_insert(a, Set()).add(b)
  @neighbors.get_or_insert(b, Set()).add(a)
}

// Returns the zone itself and its neighbors.
pub fn Adjacency.around(self, zone: Text) -> List<Text> {
  var zones: List<Text> = [zone]
  if @neighbors.get(zone) is some(neighbors) { zones.append(neighbors.keys()) }
  zones
}
