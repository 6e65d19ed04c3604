// The page's address, which names the open remnant if there is one.
import router
import ./rules/remnant { Remnant }

live name = router.query("remnant")
pub live named_remnant = if @name is some(name) { Remnant.named(name) } else { none }
pub live is_wrong = @name is not none and @named_remnant is none

pub fn of(remnant: Remnant) -> Href { "/?remnant={remnant.name()}" }

// Takes a step that Back undoes, unless the address is already right. None stands for the coat.
pub fn step_to(remnant: Remnant?) {
  if @name == remnant?.name() { return }
  router.step(if remnant is some(it) { of(it) } else { "/" })
}
