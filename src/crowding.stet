// When a station is too full. A search asks about every minute of two weeks, so this is worked out
// once, and each question is then a binary search.
import ./schedule { Hold, Window }

// A moment when some trays arrive on a station, or leave it if `change` is negative.
data Edge { at: Moment, change: Int }

fn edges_in_order(holds: [Hold]) -> List<Edge> {
  var edges = List<Edge>()
  for hold in holds {
    edges.push(Edge { at: hold.window.start, change: hold.trays })
    edges.push(Edge { at: hold.window.end, change: -hold.trays })
  }

  edges.sort_by_int(edge => edge.at.micros())
  edges
}

// The times when a station has more than `limit` trays.
pub type Crowding { limit: Int, stretches: List<Window> }

pub fn Crowding.new(holds: [Hold], limit: Int) -> Crowding {
  edges = edges_in_order(holds)
  var stretches = List<Window>(), trays = 0
  for index, edge in edges {
    if index > 0 and trays > limit and edges[index - 1].at < edge.at {
      stretches.push(Window { start: edges[index - 1].at, end: edge.at })
    }

    trays += edge.change
  }

  Crowding { limit, stretches }
}

// Whether the station is within the limit at every moment that's at or after `from`, and before
// `until`. Even an empty one is over a negative limit.
pub fn Crowding.is_clear(self, from: Moment, until: Moment) -> Bool {
  if until <= from { return true }
  next = @stretches.partition_point(stretch => stretch.end <= from)
  @limit >= 0 and (next == @stretches.size or until <= @stretches[next].start)
}
