// What the stage's table means for the hubs', and for the scene once it's finished.

part of stage

pub spec fn Stage.matrix(self) -> Matrix {
  opaque

  claim if @is_exact() {
    result.is_closed()
      and result.size == @scene.nodes.size <= max_slots
      and every a in 0..result.size {
        every b in 0..result.size { result.most(a, b) == @most(a, b) }
      }
  }

  @local.matrix()
}

spec fn Stage.evidence(self) -> Timing {
  opaque

  claim if @is_exact() {
    is_modest(result)
      and every link in @scene.links { result.gap(link.from, link.to) <= link.weight }
  }

  lowered = @matrix().lowered(Timing { times: [] })
  proof if @is_exact() { lowered_is_kept(@matrix(), Timing { times: [] }) }
  Timing { times: range_list(0, @scene.nodes.size).map(slot => lowered.at(slot)) }
}

proof fn short_cut_is_told(
  stage: Stage,
  first: HubTable,
  before: HubTable,
  after: HubTable,
  from: Border,
  to: Border,
  weight: Int,
) {
  require stage.is_exact(), stage.has_told(first, before), first.size == before.size == after.size
  require stage.scene.borders.has(from),
    stage.scene.borders.has(to),
    stage.most(from.slot, to.slot) == weight
  require if is_within(0, plus(before.most(to.hub, from.hub), weight)) {
    after.is_exact() and after.has_edge(before, from.hub, to.hub, weight)
  }

  claim stage.has_told(first, after) and stage.is_told(after, from, to)
  claim every a in 0..after.size {
    every b in 0..after.size { is_within(after.most(a, b), before.most(a, b)) }
  }

  prove is_within(0, plus(stage.most(to.slot, from.slot), weight))
  prove after.has_edge(before, from.hub, to.hub, weight)
  prove stage.knows(after)
  prove every timing: Timing {
    if before.keeps(timing) and stage.keeps_hubs(timing) { after.keeps(timing) }
  }
}
