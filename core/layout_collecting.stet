// Collects a layout in place. A collection changes no distance, so the hubs' table stays right, and
// says at once whether an edge is redundant.

part of layout

// Removes dead nodes, and returns which nodes are kept. They stay in the same order. If this fails,
// some dead nodes may have lost their edges already, each within the allowance.
pub fn Layout.collect(
  edit self,
  is_held: [Bool],
  max_growth: Size,
  search_limit: Size,
) -> List<Bool> fails Outgrown {
  proved require @is_ready(), @has_nodes(is_held.size)
  claim if succeeds {
    is_subset(is_held, result)
      and @is_ready()
      and @node_count() == result.count(kept => kept)
      and is_collected((old self).rules(), @rules(), [], result)
  } else {
    @stands_for((old self).rules(), is_held)
  }

  first: ProofOnly<List<Edge>> = proof_only(@rules())
  proof stands_for_itself(self, is_held)
  @end_scene(carrying: none)
  proof tidy_is_anchored(self)
  var detours = List<Edge>()
  sizes: List<Size> = @scenes.map(scene => scene.nodes.size)
  proof empty_scenes_are_settled(self, sizes, is_held)
  @collect_scenes<1>(sizes, is_held, max_growth, edit detours, first)
  @collect_scenes<2>(sizes, is_held, max_growth, edit detours, first)
  spec settled = self
  is_kept = @collect_hubs(detours, is_held, max_growth, search_limit)
  proof collection_follows(settled, first, is_held, settled.rules(), @rules(), is_kept)
  is_kept
}

// Collects the scenes whose sizes need that many words of bits.
fn Layout.collect_scenes<words>(
  edit self,
  sizes: [Size],
  is_held: [Bool],
  max_growth: Size,
  edit detours: List<Edge>,
  first: ProofOnly<List<Edge>>,
) fails Outgrown {
  proved require @is_collecting(first, is_held), @has_settled(sizes, words, 0, is_held, detours)
  claim @stands_for(first, is_held)
  claim if succeeds {
    @is_collecting(first, is_held) and @has_settled(sizes, words + 1, 0, is_held, detours)
  }

  var scene_collector = SceneCollector<words>.new()
  for number, size in sizes {
    invariant @is_collecting(first, is_held)
      and @has_settled(sizes, words, number, is_held, detours)

    if size.ceil_div(64) != words { continue }

    spec (before, earlier) = (self, detours)
    proof task_is_right(self, number, is_held)
    remains = scene_collector.collect(
      @scenes[number],
      is_held,
      @hubs,
      max_growth,
      proof_only(@task(number, is_held)),
    )
    @settle(number, remains, is_held, edit detours, first)
    proof scene_is_settled(before, self, sizes, words, number, is_held, earlier, detours)
  }
}

// Puts what's left of a scene in its place. It stays only if it has just held nodes, with no
// redundant links and no dead hubs, and otherwise it's handed to the hubs' graph.
fn Layout.settle(
  edit self,
  number: Size,
  take remains: Remains,
  is_held: [Bool],
  edit all_detours: List<Edge>,
  first: ProofOnly<List<Edge>>,
) fails Outgrown {
  proved require @is_collecting(first, is_held), number < @scenes.size
  proved require remains.is_left_of(@scenes[number], @hubs, @task(number, is_held))
  claim @stands_for(first, is_held)
  claim if succeeds {
    @is_collecting(first, is_held)
      and @differs_in(old self, number)
      and is_settled(@scene(number), is_held)
      and every detour in all_detours {
        (old all_detours).has(detour) or @is_detour(@scene(number), detour)
      }
  }

  spec left = remains
  Remains { scene, hub_edges, detours, is_finished, .. } = take remains
  can_stay = is_finished and scene.nodes.all(node => is_held[node])
  @replace_scene(number, scene, hub_edges)
  proof scene_is_collected(old self, self, number, left, is_held, first)
  if can_stay {
    all_detours.extend(detours)
  } else {
    @dissolve(number, proof_only(is_held.list()), first)
  }
}

fn Layout.replace_scene(edit self, number: Size, take scene: Scene, hub_edges: [Edge]) {
  proved require @is_tidy(), number < @scenes.size
  claim @has_replaced(old self, number, scene, hub_edges)

  for edge in hub_edges {
    invariant @hub_graph.node_count() == (old @hub_graph).node_count()

    @hub_graph.tighten(edge)
  }

  for slot, node in @scenes[number].nodes {
    invariant @places.size == old @places.size and every other, was in old @places {
      @places[other]
        == if was is :inside(its_slot, its_scene) and its_scene == number and its_slot < slot {
          Place.loose
        } else {
          was
        }
    }

    if @places[node] is :inside(its_slot, its_scene) and its_slot == slot and its_scene == number {
      @places[node] = :loose
    }
  }

  @finished_link_count += scene.link_count() - @scenes[number].link_count()
  @scenes[number] = scene
  @place_nodes(number)
}

// Gives each of a scene's nodes its place there, unless it has one already.
fn Layout.place_nodes(edit self, number: Size) {
  claim @places.size == old @places.size and every node, was in old @places {
    if was is :loose {
      is_placed_in(@places[node], node, @scene(number).nodes, number)
    } else {
      @places[node] == was
    }
  }

  for slot, node in @scenes[number].nodes {
    if @places[node] is :loose { @places[node] = :inside(Slot(slot), u32(number)) }
  }
}

// Makes a hub of each of a scene's nodes, which leaves it with no links.
fn Layout.dissolve(
  edit self,
  number: Size,
  _is_held: ProofOnly<List<Bool>>,
  _first: ProofOnly<List<Edge>>,
) fails Outgrown {
  proved require @is_collecting(_first, _is_held), number < @scenes.size, @is_dissolving(number, 0)
  claim @stands_for(_first, _is_held)
  claim if succeeds {
    @is_collecting(_first, _is_held)
      and @differs_in(old self, number)
      and @scene(number).link_count() == 0
  }

  for slot in 0..@scenes[number].nodes.size {
    invariant @is_collecting(_first, _is_held)
      and @differs_in(old self, number)
      and @is_dissolving(number, slot)
    invariant @scene(number).nodes == (old self).scene(number).nodes

    if @places[@scenes[number].nodes[slot]] is :hub(_) { continue }
    spec before = self
    @promote(number, Slot(slot))
    proof promotion_changes_nothing(before, self, number, Slot(slot), _is_held, _first)
  }

  proof dissolved_has_no_links(self, number)
}

// Collects the hubs' graph, and then drops each node that has gone.
fn Layout.collect_hubs(
  edit self,
  detours: [Edge],
  is_held: [Bool],
  max_growth: Size,
  search_limit: Size,
) -> List<Bool> {
  proved require @is_all_settled(is_held),
    every detour in detours {
      any scene in @scenes { @is_detour(scene, detour) }
    }

  claim is_subset(is_held, result) and every node, kept in result {
    if kept { (old self).lives(is_held, node) }
  }

  claim @is_ready()
    and @node_count() == result.count(kept => kept)
    and is_collected((old self).rules(), @rules(), [], result)

  (times, guide) = (@hubs.times(), Guide.new(@hubs, detours))
  is_hub_held = @hub_nodes.map(node => is_held[node])
  others: ProofOnly<List<Edge>> = proof_only(@scene_edges())
  proof table_can_guide(self, guide, times, is_held, is_hub_held, detours)
  (hub_graph, is_hub_kept) = collector.collect_hubs(
    replace(edit @hub_graph, Graph.new()),
    times,
    guide,
    is_hub_held,
    max_growth,
    search_limit,
    others,
  )

  @hub_graph = hub_graph
  var is_kept = copy is_held
  for hub, node in @hub_nodes {
    invariant (old self).are_kept(is_held, is_hub_kept[..hub], is_kept)

    is_kept[node] = is_hub_kept[hub]
  }

  proof kept_scenes_have_shape(old self, is_held, is_hub_kept, is_kept)
  @compact(is_kept, is_hub_kept)
  proof hubs_are_collected(old self, self, is_held, is_hub_kept, is_kept)
  is_kept
}

// Numbers the nodes and hubs that are kept from 0.
fn Layout.compact(edit self, is_kept: [Bool], is_hub_kept: [Bool]) {
  proved require @can_compact(is_kept, is_hub_kept)
  claim @is_tidy() and @has_compacted(old self, is_kept, is_hub_kept)

  (new_nodes, new_hubs) = (new_numbers(is_kept), new_numbers(is_hub_kept))
  kept_hubs = kept_nodes(is_hub_kept)
  @hubs.compact(kept_hubs.map(hub => Hub(hub)))
  @hub_nodes = kept_hubs.map(hub => new_nodes[@hub_nodes[hub]])
  @scenes.retain(scene => not scene.links.is_empty())
  spec linked = @scenes
  for number, edit scene in @scenes {
    invariant @scenes.size == linked.size
      and every other in number..linked.size { identical(@scenes[other], linked[other]) }
    invariant every done in 0..number {
      is_renamed(linked[done], @scenes[done], is_kept, is_hub_kept)
    }

    scene.renumber(new_nodes, new_hubs)
  }

  proof renumbering_keeps_shape(
    linked,
    @scenes,
    old @hub_nodes,
    @hub_nodes,
    is_kept,
    is_hub_kept,
    kept_hubs,
  )
  @find_places(is_kept.count(kept => kept))
}

// Makes `places` agree with the hubs and the scenes.
fn Layout.find_places(edit self, node_count: Size) {
  proved require has_shape(@scenes, @hub_nodes, node_count), @stage.is_empty(), @stage.is_exact()
  proved require @hub_nodes.size == @hubs.size == @hub_graph.node_count()
  claim @is_tidy() and @places.size == node_count

  @places = List.filled(node_count, Place.loose)
  for hub, node in @hub_nodes {
    invariant @places.size == node_count and @has_places(hub, 0)

    @places[node] = :hub(Hub(hub))
  }

  for number in 0..@scenes.size {
    invariant @places.size == node_count and @has_places(@hub_nodes.size, number)

    @place_nodes(number)
  }
}
