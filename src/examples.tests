// The farms in examples/, for tests that change one thing in them at a time.
import json
import ./tenancy { Tenancy }

const hill_farm_file: Str = embed "../examples/hill-farm.json"
const house_farm_file: Str = embed "../examples/house-farm.json"

pub const hill_farm_statement: Str = embed "../examples/hill-farm.txt"

// A text that occurs just once in a tenancy's JSON, and what to put in its place.
pub type Change = (Str, Str)

pub const no_agreed_crops: Change = (`"crops": ["wheat", "barley", "oats", "clover"],`, "")

// Makes the changes in order. A text that's missing or repeated fails the test, since it would
// then try something other than what it says.
pub fn changed(tenancy_json: Str, changes: [Change]) -> Text {
  var written = Text(tenancy_json)
  for (from, to) in changes {
    expect written.count(from) == 1
    written = written.replace(from, to)
  }

  written
}

// With no changes, the owner pays 32,446.81.
pub fn hill_farm_json(changes: [Change] = []) -> Text { changed(hill_farm_file, changes) }

pub fn hill_farm(changes: [Change] = []) -> Tenancy {
  json.decode_strict<Tenancy>(hill_farm_json(changes))
}

pub fn house_farm_json(changes: [Change] = []) -> Text { changed(house_farm_file, changes) }
