// The keys and pointers that are holding "Hold to dip". It stays down while any of them does.
pub type Grip = key(name: Text) | pointer(id: Int)

var held = Set<Grip>()

pub live is_down = not @held.is_empty()

pub fn press(take grip: Grip) { @held.add(grip) }
pub fn release(grip: Grip) { @held.swap_remove(grip) }

pub fn let_go() { @held = Set<Grip>() }

// A key that's let go in another window is never reported.
task release_on_blur {
  loop {
    await Window.wait_for(["blur"])
    let_go()
  }
}
