// A farm that's small enough to plan by hand. Each day gives both crops 20 degree days, so radishes
// take 25 days, and kale takes 30 after its 28 in the greenhouse. The boxes are on days 94, 101,
// 108 and 115.
pub const small_farm: Str = embed "../test/small_farm.json"

// An edit that asks for three portions of each crop in every box.
pub const three_of_each: (Str, Str) = (
  `{"crop": "kale"}, {"crop": "radish"}`,
  `{"crop": "kale", "portions": 3}, {"crop": "radish", "portions": 3}`,
)

// The small farm's file with some of its text replaced.
pub fn small_farm_with(edits: [(Str, Str)]) -> Text {
  var source: Text = small_farm
  for (before, after) in edits {
    if source.count(before) != 1 { panic("an edit matches one place in the file") }
    source = source.replace(before, after)
  }

  source
}
