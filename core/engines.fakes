// Makes small engines take the form that otherwise only large ones would.
pub fn lay_out(edit engines: Engines, hub_count: Size) {
  if edit engines.inked is some(engine) { engine.lay_out(hub_count) }
  if edit engines.second is some(second) and edit second.engine is some(engine) {
    engine.lay_out(hub_count)
  }
}

pub fn has_second_copy(engines: Engines) -> Bool { engines.second is not none }
