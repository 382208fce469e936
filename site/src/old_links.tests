// A link holds dips and not a shape, so the links that players have already sent depend on every
// detail of the winds, the crane and the cloth. These tests notice a change to any of them. If one
// is meant, take the new figures, and say in the commit that old links now make other gowns.
import crc
import ./gown { Gown }
import ./link
import ./orders { Order, recording_of }
import ./sitting { replay }

fn fingerprint(gown: Gown) -> u32 {
  places = gown.knots.map(knot => "{knot.place.x} {knot.place.y} {knot.place.z}")
  crc.crc32(0, places.join(","))
}

// The tick at which the link's gown is finished, and the fingerprint of its knots' exact places.
fn made_by(code: Str) -> (Int, u32)? {
  made = replay(try link.parse(code))
  if made.gown.is_finished() { (made.tick, fingerprint(made.gown)) } else { none }
}

// There's a link in each of the five winds.
test made_by {
  "thermal-250-350-750-982"                          => (982, 2861743463)
  "thermal-430-525-760-990"                          => (990, 2332547885)
  "bellows-260-320-420-510-600-690-770-850-940-1048" => (1048, 4139917057)
  "mistral-420-540-590-700-930-1088"                 => (1088, 1009065005)
  "tempest-250-350-430-540-760-946"                  => (946, 3666938378)
  "crosswind-250-350-420-530-750-870-930-1067"       => (1067, 1061027839)
}

// A best likeness in the gallery would mean nothing if its commission changed.
test "the six commissions keep their recordings" {
  expect Order.all.map(order => link.write(recording_of(order)) else "") == [
    "thermal-250-350-750-982",
    "thermal-430-525-760-990",
    "bellows-260-320-420-510-600-690-770-850-940-1048",
    "mistral-420-540-590-700-930-1088",
    "tempest-250-350-430-540-760-946",
    "crosswind-250-350-420-530-750-870-930-1067",
  ]
}
