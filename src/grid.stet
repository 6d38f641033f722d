// The squared paper that the village is sketched on. It has no edges.

pub data Place { east: Int, south: Int }

pub table Direction | east: Int | south: Int {
  up                | 0         | -1
  down              | 0         | 1
  left              | -1        | 0
  right             | 1         | 0
}

pub fn Place.next(self, direction: Direction) -> Place {
  Place { east: @east + direction.east, south: @south + direction.south }
}
