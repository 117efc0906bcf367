// Why the rules of a history give the rule that's stated of a graph's edges.

part of proved

proof fn every_step_is_fair(story: History<Graph>, graph: Graph, checks_costs: Bool) {
  require story.is_walk_in(graph, checks_costs) and story.obeys_bans()
  claim every at, step in story.trace() {
    graph.is_fair(story.start.solution, story.trace()[..at], step)
  }

  prove every turn in story.turns { turn.solution == turn.step.move }
  prove every at in 0..story.turns.size {
    graph.is_fair(story.start.solution, story.trace()[..at], story.trace()[at])
  } by {
    turn_is_fair(story.up_to(at), story.turns[at], graph)
  }
}

proof fn turn_is_fair(past: History<Graph>, turn: Turn<Graph>, graph: Graph) {
  require past.permits(turn) and turn.menu.is_from(graph, past.here().solution)
  require history.has_cost(graph, past.start.solution, past.start.cost)
  require every earlier in past.turns { earlier.solution == earlier.step.move }
  claim graph.is_fair(past.start.solution, past.trace(), turn.step)
}

proof fn every_visit_is_reached(story: History<Graph>, graph: Graph, checks_costs: Bool) {
  require story.is_walk_in(graph, checks_costs) and story.is_numbered()
  claim every found in story.first_visits() {
    is_reached(story.start.solution, story.trace(), found.step, found.solution)
  }

  prove every turn in story.turns { turn.solution == turn.step.move }
}
