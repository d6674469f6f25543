// Networks for the tests.
import ./network { Network }

// north - n1 - n2 - n3 - n4, with a tie from east's feeder to n3, and one from west's to n4.
pub const town_json: [u8] = embed "../examples/town.json"

pub fn town() -> Network {
  network.parse(town_json) catch e { panic("{e}") }
}
