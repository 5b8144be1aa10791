// Reads the grower's JSON file. README.md describes its fields.

import json { Json }
import scan
import time { Date }
import unicode
import ./climate { Climate }
import ./farm { Bed, Crop, Family, Farm, Goal, Harvest, PastCrop, Season, Seedlings, are_merged }
import ./growth { Growth }
import ./mistake { Mistake }
import ./rules
import ./sown_list { SownEntry, read_sown }
import ./units { Amount, Count, Span, max_count }

// A plan is for one season, though it may start the year before. More is a mistyped year.
const max_season_days = 731

type Name = Text where is_name(it), "must be a name, on one line"

fn is_name(text: Str) -> Bool {
  not text.is_blank() and not text.chars.any(char => char.is_unsafe_to_print())
}

data FarmEntry {
  season: SeasonEntry,
  shares: Count,
  variety: Count,
  trays: Amount = 0,
  temperatures: Climate,
  rest_years: Map<Text, Amount>,
  beds: List<BedEntry>,
  crops: List<CropEntry>,
  goals: List<GoalEntry>,
  today: Date?,
  sown: List<SownEntry>?,
}

data SeasonEntry { start: Date, field_opens: Date?, first_box: Date, last_box: Date }
  where start <= first_box <= last_box, "must have start, first_box and last_box in that order"

data BedEntry { name: Name, feet: Count, history: List<PastEntry> = [] }

data PastEntry {
  crop: Name,
  family: Name?,
  planted: Date?,
  cleared: Date,
  from_foot: Count = 1,
  to_foot: Count?,
}

data CropEntry { name: Name, family: Name, growth: Growth, harvest: Harvest, seedlings: Seedlings? }
data GoalEntry { crop: Name, portions: Count = 1, from: Date?, to: Date?, every_weeks: Count = 1 }

FarmEntry is Json

pub fn parse(source: Str) -> Farm {
  claim if succeeds {
    result.is_consistent() and rules.are_sound_records(result.recorded, result)
  }

  file = json.decode_strict<FarmEntry>(source) catch e {
    fail Mistake { message: describe(e, source) }
  }

  read_farm(file)
}

fn read_farm(file: FarmEntry) -> Farm {
  claim if succeeds {
    result.is_consistent() and rules.are_sound_records(result.recorded, result)
  }

  // The rotation is only as good as the history, so no bed or past crop is lost or altered.
  claim if succeeds {
    result.beds.size == file.beds.size
      and every at, bed in result.beds { file.describes_bed(file.beds[at], bed) }
  }

  claim if succeeds {
    every goal in result.merged_goals {
      any entry in file.crops { file.describes_crop(entry, goal.crop) }
    }
  }

  // Nor is a recorded sowing, or the day that it's planned from.
  claim if succeeds {
    result.recorded.size == (file.sown else []).size and every at, record in result.recorded {
      (file.sown else [])[at].describes(record, result.beds, file.season.start)
        and any entry in file.crops { file.describes_crop(entry, record.crop) }
    }
  }

  claim if succeeds {
    result.season.today == time.days_between(file.season.start, file.today else file.season.start)
  }

  claim if succeeds {
    (result.shares, result.variety, result.trays) == (file.shares, file.variety, file.trays)
  }

  if file.beds.size > max_count {
    fail Mistake { message: "beds: there can be at most {max_count}" }
  }

  if file.sown is not none and file.today is none {
    fail Mistake { message: "sown: the file has to give today too" }
  }

  check_distinct("families", file.rest_years.keys())
  check_distinct("beds", file.beds.map(bed => "{bed.name}"))
  check_distinct("crops", file.crops.map(crop => "{crop.name}"))
  whole_season = file.read_season()
  season = file.season_left(whole_season)
  crops = file.crops.map(crop => file.read_crop(crop))
  beds = file.beds.map(bed => file.read_bed(bed))
  goals = file.goals.map(goal => read_goal(goal, crops, whole_season, season.weeks))
  var farm = Farm {
    season,
    shares: file.shares,
    variety: file.variety,
    trays: file.trays,
    beds,
    merged_goals: merge_goals(goals, season),
    goals,
  }

  farm.recorded = read_sown(file.sown else [], crops, farm)
  farm
}

spec fn FarmEntry.describes_crop(self, entry: CropEntry, crop: Crop) -> Bool {
  crop.name == entry.name
    and crop.family.name == entry.family
    and @rest_years.get(entry.family) == crop.family.rest_years
    and (crop.growth, crop.harvest, crop.seedlings)
      == (entry.growth, entry.harvest, entry.seedlings)
}

spec fn FarmEntry.describes_bed(self, entry: BedEntry, bed: Bed) -> Bool {
  bed.name == entry.name
    and bed.feet == entry.feet
    and bed.history.size == entry.history.size
    and every at, past in bed.history { @describes_past_crop(entry.history[at], entry.feet, past) }
}

spec fn FarmEntry.describes_past_crop(self, entry: PastEntry, feet: Count, past: PastCrop) -> Bool {
  is_of_family = match entry.family {
    some(family) => past.family.name == family
    none => any crop in @crops { crop.name == entry.crop and crop.family == past.family.name }
  }

  is_of_family
    and @rest_years.get(past.family.name) == past.family.rest_years
    and past.feet.first == entry.from_foot
    and past.feet.last == (entry.to_foot else feet)
    and past.planted == entry.planted.map(date => time.days_between(@season.start, date))
    and past.cleared == time.days_between(@season.start, entry.cleared)
}

fn describe(e: json.Error, source: Str) -> Text {
  message = if e.path.is_empty() { "{e.reason}" } else { "{e.path}: {e.reason}" }
  offset = e.offset else return message
  line = "line {scan.position(source, offset).line}"

  // Some of the library's reasons give the line already.
  if message.contains(line) { message } else { "{line}: {message}" }
}

// "Brassica" beside "brassica" would be two families, and each could follow the other with no rest.
fn check_distinct(things: Str, names: [Text]) {
  var seen = Set<Text>()
  for name in names {
    if not seen.add(unicode.name_key(name)) {
      fail Mistake { message: "two {things} are named \"{name}\"" }
    }
  }
}

fn FarmEntry.read_season(self) -> Season {
  claim if succeeds { result.today == 0 and result.start == @season.start }
  claim if succeeds {
    result.first_box + 7 * (result.weeks - 1) < result.weather.size <= max_season_days + 1
  }

  SeasonEntry { start, first_box, last_box, .. } = @season
  field_opens = @season.field_opens else start
  if field_opens > last_box {
    fail Mistake { message: "season: field_opens is after last_box" }
  }

  if time.days_between(start, last_box) > max_season_days {
    fail Mistake { message: "season: last_box is over two years after start" }
  }

  Season {
    start,
    field_opens: if field_opens > start { time.days_between(start, field_opens) } else { 0 },
    today: 0,
    first_box: time.days_between(start, first_box),
    weeks: time.days_between(first_box, last_box) / 7 + 1,
    weather: start.through(last_box).map(date => climate.typical_weather(@temperatures, date)),
  }
}

fn FarmEntry.season_left(self, whole_season: Season) -> Season {
  today = @today else return whole_season
  whole_season.as_of(today) catch e { fail Mistake { message: "today: {today} {e.text}" } }
}

fn FarmEntry.family(self, name: Str, place: Str) -> Family {
  rest_years = @rest_years.get(name)
    else fail Mistake { message: "{place}: the family \"{name}\" isn't in rest_years" }
  Family { name, rest_years }
}

fn FarmEntry.read_crop(self, entry: CropEntry) -> Crop {
  claim if succeeds { @describes_crop(entry, result) }

  CropEntry { name, family, growth, harvest, seedlings } = entry
  Crop { name, family: @family(family, "crop \"{name}\""), growth, harvest, seedlings }
}

fn FarmEntry.read_bed(self, bed: BedEntry) -> Bed {
  claim if succeeds { result.holds_its_history() and @describes_bed(bed, result) }

  Bed {
    name: bed.name,
    feet: bed.feet,
    history: bed.history.map(past => @read_past_crop(bed, past)),
  }
}

fn FarmEntry.read_past_crop(self, bed: BedEntry, past: PastEntry) -> PastCrop {
  claim if succeeds {
    result.feet.last <= bed.feet and @describes_past_crop(past, bed.feet, result)
  }

  place = "bed \"{bed.name}\", past crop \"{past.crop}\""
  (first, last) = (past.from_foot, past.to_foot else bed.feet)
  if not first <= last <= bed.feet {
    fail Mistake { message: "{place}: feet {first} to {last} aren't a part of its {bed.feet} feet" }
  }

  if past.planted is some(planted) and planted > past.cleared {
    fail Mistake { message: "{place}: it's cleared before it's planted" }
  }

  PastCrop {
    name: past.crop,
    family: @family(@past_family_name(past, place), place),
    feet: Span { first, last },
    planted: past.planted.map(date => time.days_between(@season.start, date)),
    cleared: time.days_between(@season.start, past.cleared),
  }
}

fn FarmEntry.past_family_name(self, past: PastEntry, place: Str) -> Text {
  crop = @crops.first_where(listed => listed.name == past.crop) else {
    // Taking "Kale" for another crop than "kale" would let it have another family, and no rest.
    key = unicode.name_key(past.crop)
    if @crops.first_where(listed => unicode.name_key(listed.name) == key) is some(alike) {
      fail Mistake { message: "{place}: crops spells it \"{alike.name}\"" }
    }

    return past.family
      else fail Mistake { message: "{place}: it isn't in crops, so give its family" }
  }

  if past.family is some(given) and given != crop.family {
    fail Mistake { message: "{place}: crops gives its family as \"{crop.family}\"" }
  }

  crop.family
}

// Its weeks are counted in the whole season, so that they don't shift as boxes go out.
fn read_goal(entry: GoalEntry, crops: [Crop], whole_season: Season, weeks_left: Size) -> Goal {
  require weeks_left <= whole_season.weeks
  claim if succeeds {
    result.portions.size == weeks_left
      and (every portions in result.portions { portions <= max_count })
      and crops.first_where(listed => listed.name == result.crop.name) == result.crop
  }

  place = "goal for \"{entry.crop}\""
  crop = crops.first_where(listed => listed.name == entry.crop)
    else fail Mistake { message: "{place}: it isn't in crops" }
  weeks = entry.weeks(whole_season)
  if weeks.is_empty() {
    fail Mistake { message: "{place}: no box falls within its dates" }
  }

  var portions: List<Size> = List.filled(whole_season.weeks, 0)
  for week in weeks { portions[week] = entry.portions }
  Goal { crop, portions: portions.last_items(weeks_left) }
}

// Merges each crop's goals into one. Where two cover the same week, the larger counts.
fn merge_goals(listed: [Goal], season: Season) -> List<Goal> {
  proved require every goal in listed { goal.covers(season) }
  proved require every a in listed {
    every b in listed {
      if a.crop.name == b.crop.name { a.crop == b.crop }
    }
  }

  claim every goal in result {
    goal.covers(season) and any one in listed { one.crop == goal.crop }
  }

  claim are_merged(result, listed)
  claim every i, goal in result {
    every j in 0..i { result[j].crop.name != goal.crop.name }
  }

  var goals = List<Goal>()
  for rank, goal in listed {
    invariant are_merged(goals, listed[..rank])
    invariant every whole in goals {
      whole.covers(season) and any one in listed { one.crop == whole.crop }
    }

    if goals.find_where(whole => whole.crop.name == goal.crop.name) is some(at) {
      goals[at].portions =
        List.filled_by(season.weeks, week => max(goals[at].portions[week], goal.portions[week]))
    } else {
      goals.push(goal)
    }
  }

  goals
}

fn GoalEntry.weeks(self, season: Season) -> List<Int> {
  covered = List
    .filled_by(season.weeks, week => Int(week))
    .filter(week => @covers(season.date(season.box_day(week))))
  covered.filter(week => (week - covered[0]) % @every_weeks == 0)
}

fn GoalEntry.covers(self, date: Date) -> Bool {
  (@from is not some(first) or first <= date) and (@to is not some(last) or date <= last)
}
