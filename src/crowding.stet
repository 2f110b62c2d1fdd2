// When a station is too full. A search asks about every minute of two weeks, so this is worked out
// once, and each question is then a binary search.
import ./schedule { Load, Window }

// A moment when some trays arrive on a station, or leave it if `change` is negative.
data Edge { at: Moment, change: Int }

spec fn change_by(edge: Edge, at: Moment) -> Int {
  if edge.at <= at { edge.change } else { 0 }
}

spec fn level(edges: [Edge], at: Moment) -> Int { edges.sum(edge => change_by(edge, at)) }

spec fn are_in_order(edges: [Edge]) -> Bool {
  every j in 0..edges.size, i in 0..j { edges[i].at <= edges[j].at }
}

fn edges_in_order(loads: [Load]) -> List<Edge> {
  claim are_in_order(result) and result.sum(edge => edge.change) == 0
  claim every at: Moment { level(result, at) == schedule.total(loads, at) }

  var edges = List<Edge>()
  for load in loads {
    edges.push(Edge { at: load.window.start, change: load.trays })
    edges.push(Edge { at: load.window.end, change: -load.trays })
  }

  edges.sort_by_int(edge => edge.at.micros())
  edges
}

// Between two edges, a station has the trays that the earlier edges add up to.
proof fn level_between(edges: [Edge], count: Int, at: Moment) {
  require are_in_order(edges), 0 <= count <= edges.size
  claim if (count == 0 or edges[count - 1].at <= at)
      and (count == edges.size or at < edges[count].at) {
    level(edges, at) == edges[..count].sum(edge => edge.change)
  }
}

spec fn are_apart(stretches: [Window]) -> Bool {
  every j in 0..stretches.size, i in 0..j { stretches[i].end <= stretches[j].start }
}

spec fn covers(stretches: [Window], at: Moment) -> Bool {
  any stretch in stretches { stretch.start <= at < stretch.end }
}

// The times when a station has more than `limit` trays.
pub type Crowding { limit: Int, stretches: List<Window> }
  claim are_apart(@stretches)

pub spec fn Crowding.is_over(self, at: Moment) -> Bool { @limit < 0 or covers(@stretches, at) }

pub fn Crowding.new(loads: [Load], limit: Int) -> Crowding {
  claim every at: Moment { result.is_over(at) == (schedule.total(loads, at) > limit) }

  edges = edges_in_order(loads)
  var stretches = List<Window>(), trays = 0
  for index, edge in edges {
    invariant every stretch in stretches { index > 0 and stretch.end <= edges[index - 1].at }
    invariant every at: Moment {
      if limit >= 0 and index > 0 and at < edges[index - 1].at {
        covers(stretches, at) == (level(edges, at) > limit)
      }
    }

    prove every at: Moment {
      if (index == 0 or edges[index - 1].at <= at) and at < edge.at { level(edges, at) == trays }
    } by {
      level_between(edges, index, at)
    }

    if index > 0 and trays > limit and edges[index - 1].at < edge.at {
      stretches.push(Window { start: edges[index - 1].at, end: edge.at })
    }

    trays += edge.change
  }

  Crowding { limit, stretches }
}

// Whether the station is within the limit at every moment that's at or after `from`, and before
// `until`. Even an empty one is over a negative limit.
pub fn Crowding.is_clear(self, from: Moment, until: Moment) -> Bool {
  claim result == every at: Moment {
    if from <= at < until { not @is_over(at) }
  }

  if until <= from { return true }
  next = @stretches.partition_point(stretch => stretch.end <= from)
  @limit >= 0 and (next == @stretches.size or until <= @stretches[next].start)
}
