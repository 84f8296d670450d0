// Adds up steps that may overlap, by sweeping over the moments where they start and end.

import ./profile { Builder, Profile, total_at }
import ./spans { Step, earliest, latest }

// The total at this moment doesn't fit in an Int.
pub data Overflow { moment: Int }

// The total changes by this much at a moment.
data Edge { moment: Int, change: Int }

spec fn changes_through(edges: [Edge], moment: Int) -> Int {
  edges.sum(edge => if edge.moment <= moment { edge.change } else { 0 })
}

pub fn add_up(steps: [Step]) -> Profile fails Overflow {
  claim if succeeds {
    every moment in earliest..latest { result.at(moment) == total_at(steps, moment) }
  }

  claim if fails Overflow { moment } { total_at(steps, moment) > Int.max_value() }

  edges = sorted_edges(steps)
  var builder = Builder.new(), total: i128 = 0
  for done, edge in edges {
    // The total is what the edges so far add up to.
    invariant total == edges[..done].sum(each => each.change)
    invariant builder.reached == if done == 0 { earliest } else { edges[done - 1].moment }
    invariant every moment in earliest..builder.reached {
      builder.at(moment) == changes_through(edges, moment)
    }

    // A total only becomes a level once time moves on, when all of a moment's edges are in it.
    // That's why a step that ends as another begins can't make a peak, or an overflow.
    if edge.moment > builder.reached {
      prove every moment in builder.reached..edge.moment {
        changes_through(edges, moment) == total
      } by {
        between_edges(edges, done, moment)
      }

      if total > Int.max_value() { fail Overflow { moment: builder.reached } }
      builder.hold(Int(total), edge.moment)
    }

    total += edge.change
  }

  prove total_at(steps, latest) == 0
  builder.finish(0)
}

fn sorted_edges(steps: [Step]) -> List<Edge> {
  claim every j in 0..result.size {
    every i in 0..j { result[i].moment <= result[j].moment }
  }

  claim every moment: Int { changes_through(result, moment) == total_at(steps, moment) }

  var edges = List<Edge>()
  for step in steps {
    edges.push(Edge { moment: step.start, change: step.level })
    edges.push(Edge { moment: step.end, change: -step.level })
  }

  edges.sort_by_int(edge => edge.moment)
  edges
}

proof fn between_edges(edges: [Edge], done: Int, moment: Int) {
  require 0 <= done <= edges.size
  require every i in 0..edges.size { (edges[i].moment <= moment) == (i < done) }
  claim changes_through(edges, moment) == edges[..done].sum(edge => edge.change)
}
