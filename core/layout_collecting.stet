// Collects a layout in place. A collection changes no distance, so the hubs' table stays right, and
// says at once whether an edge is redundant.

part of layout

// Removes dead nodes, and returns which nodes are kept. They stay in the same order. If this fails,
// some dead nodes may have lost their edges already, each within the allowance.
pub fn Layout.collect(
  edit self,
  is_held: [Bool],
  max_growth: Size,
  search_limit: Size,
) -> List<Bool> fails Outgrown {
  claim if succeeds { keeps_held(is_held, result) }

  @end_scene(carrying: none)
  var detours = List<Edge>()
  sizes: List<Size> = @scenes.map(scene => scene.nodes.size)
  @collect_scenes<1>(sizes, is_held, max_growth, edit detours)
  @collect_scenes<2>(sizes, is_held, max_growth, edit detours)
  (hub_graph, is_hub_kept) = collector.collect_hubs(
    replace(edit @hub_graph, Graph.new()),
    @hubs.times(),
    Guide.new(@hubs, detours),
    @hub_nodes.map(node => is_held[node]),
    max_growth,
    search_limit,
    proof_only([]),
    proof_only(Timing { times: [] }),
  )

  @hub_graph = hub_graph
  var is_kept = copy is_held
  for hub, node in @hub_nodes {
    invariant keeps_held(is_held, is_kept)

    is_kept[node] = is_hub_kept[hub]
  }

  @compact(is_kept)
  is_kept
}

// Collects the scenes whose sizes need that many words of bits. It leaves only held nodes in them,
// with no redundant links and no dead hubs, and hands anything else to the hubs' graph.
fn Layout.collect_scenes<words>(
  edit self,
  sizes: [Size],
  is_held: [Bool],
  max_growth: Size,
  edit all_detours: List<Edge>,
) fails Outgrown {
  var scene_collector = SceneCollector<words>.new()
  for number, size in sizes {
    if size.ceil_div(64) != words { continue }

    Remains { scene, hub_edges, detours, is_finished, .. } =
      take scene_collector.collect(@scenes[number], is_held, @hubs, max_growth, proof_only(Task {}))

    for edge in hub_edges { @hub_graph.tighten(edge) }
    @finished_link_count += scene.link_count() - @scenes[number].link_count()
    can_stay = is_finished and scene.nodes.all(node => is_held[node])
    @scenes[number] = scene
    if can_stay { all_detours.extend(detours) } else { @dissolve(number) }
  }
}

// Makes a hub of each of a scene's nodes, which leaves it with no links.
fn Layout.dissolve(edit self, number: Size) fails Outgrown {
  for slot in 0..@scenes[number].nodes.size {
    if @places[@scenes[number].nodes[slot]] is not :hub(_) { @promote(number, Slot(slot)) }
  }
}

// Numbers the nodes and hubs that are kept from 0.
fn Layout.compact(edit self, is_kept: [Bool]) {
  var new_nodes = List<Node>.filled(is_kept.size, 0), node_count: Size = 0
  for node, kept in is_kept {
    new_nodes[node] = node_count
    node_count += Int(kept)
  }

  @places = List.filled(node_count, Place.loose)
  var kept_hubs = List<Hub>(), new_hubs = List<Hub>.filled(@hubs.size, 0)
  for hub, node in replace(edit @hub_nodes, []) {
    if not is_kept[node] { continue }
    new_hubs[hub] = Hub(kept_hubs.size)
    @places[new_nodes[node]] = :hub(new_hubs[hub])
    @hub_nodes.push(new_nodes[node])
    kept_hubs.push(Hub(hub))
  }

  @hubs.compact(kept_hubs)
  @scenes.retain(scene => not scene.links.is_empty())
  for number in 0..@scenes.size {
    edit scene = @scenes[number]
    for edit border in scene.borders { border.hub = new_hubs[border.hub] }
    for slot, edit node in scene.nodes {
      node = new_nodes[node]
      if @places[node] is :loose { @places[node] = :inside(Slot(slot), u32(number)) }
    }
  }
}
