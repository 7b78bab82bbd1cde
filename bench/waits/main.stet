// Times work on large networks that's easy to make quadratic. It logs each time, and fails if one
// is over its limit or an answer is wrong. Its arguments are any groups to limit it to.

import ./grids
import ./scenes
import ./trees
import ./trying

type Group = trying | scenes | trees | grids

fn main() -> u8 {
  var groups = List<Group>()
  for name in Env.args() {
    groups.push(Group.from_name(name.utf8_lossy()) else {
      Log.line("usage: waits [GROUP...]")
      return 2
    })
  }

  if groups.is_empty() { groups.extend(Group.all) }
  for group in groups {
    match group {
      :trying => trying.run()
      :scenes => scenes.run()
      :trees => trees.run()
      :grids => grids.run()
    }
  }

  0
}
