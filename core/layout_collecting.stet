// Collects a layout in place. A collection changes no distance, so the hubs' table stays right, and
// says at once whether an edge is redundant.

part of layout

// Removes dead nodes, and returns which nodes are kept. They stay in the same order. If this fails,
// some dead nodes may have lost their edges already, each within the allowance.
pub fn Layout.collect(
  edit self,
  is_held: [Bool],
  max_growth: Size,
  search_limit: Size,
) -> List<Bool> fails Outgrown {
  @end_scene(carrying: none)
  for number in 0..@scenes.size { @dissolve(number) }

  (hub_graph, is_hub_kept) = collector.collect_hubs(
    replace(edit @hub_graph, Graph.new()),
    @hubs.times(),
    Guide.new(@hubs),
    @hub_nodes.map(node => is_held[node]),
    max_growth,
    search_limit,
  )

  @hub_graph = hub_graph
  var is_kept = copy is_held
  for hub, node in @hub_nodes { is_kept[node] = is_hub_kept[hub] }
  @compact(is_kept)
  is_kept
}

// Makes a hub of each of a scene's nodes, which leaves it with no links.
fn Layout.dissolve(edit self, number: Size) fails Outgrown {
  for slot in 0..@scenes[number].nodes.size {
    if @places[@scenes[number].nodes[slot]] == :inside(u32(number), Slot(slot)) {
      @promote(number, Slot(slot))
    }
  }
}

// Numbers the nodes and hubs that are kept from 0.
fn Layout.compact(edit self, is_kept: [Bool]) {
  var new_nodes = List<Node>.filled(is_kept.size, 0), node_count: Size = 0
  for node, kept in is_kept {
    new_nodes[node] = node_count
    node_count += Int(kept)
  }

  @places = List.filled(node_count, Place.loose)
  var kept_hubs = List<Hub>()
  for hub, node in replace(edit @hub_nodes, []) {
    if not is_kept[node] { continue }
    @places[new_nodes[node]] = :hub(Hub(kept_hubs.size))
    @hub_nodes.push(new_nodes[node])
    kept_hubs.push(Hub(hub))
  }

  @hubs.compact(kept_hubs)
  @scenes.clear()
}
