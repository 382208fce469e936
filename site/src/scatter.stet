// A number from 0 to 1 that looks random, but is always the same for one item and one purpose. It
// lets stars, crystals and spray be drawn afresh in each frame with nothing kept about them.
pub fn scatter(item: Int, purpose: Int) -> F64 {
  wave = (F64(item) * 12.9898 + F64(purpose) * 78.233).sin() * 43758.5453
  wave - wave.floor()
}
