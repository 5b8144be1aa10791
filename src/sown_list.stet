// Reads the farm file's recorded sowings, and refuses any that would break the farm's rules.

import json { Json }
import time { Date }
import ./farm { Bed, Crop, Farm, Season }
import ./greenhouse { peak_trays }
import ./mistake { Mistake }
import ./rules
import ./sizing
import ./sowing { Sowing, sowing_day }
import ./strips { Strip, are_apart, max_feet, total_feet }
import ./units { Span }

// Names and feet are checked here and not by their types, so that a mistake names its sowing.
pub data SownEntry {
  crop: Text,
  planted: Date,
  cleared: Date,
  places: List<Place> = [],
  portions: Size?,
}

pub data Place { bed: Text, from_foot: Int = 1, to_foot: Int? }

pub SownEntry is Json { places as "where" }

fn SownEntry.mistake(self, problem: Str) -> Mistake {
  Mistake { message: "sown \"{@crop}\", planted {@planted}: {problem}" }
}

spec fn Place.describes(self, strip: Strip, beds: [Bed]) -> Bool {
  strip.is_in(beds)
    and beds[strip.bed].name == @bed
    and strip.feet.first == @from_foot
    and strip.feet.last == (@to_foot else beds[strip.bed].feet)
}

pub spec fn SownEntry.describes(self, record: Sowing, beds: [Bed], start: Date) -> Bool {
  record.crop.name == @crop
    and record.in_bed.first == time.days_between(start, @planted)
    and record.in_bed.last == time.days_between(start, @cleared)
    and record.portions_left == @portions
    and record.strips.size == @places.size
    and every at, place in @places { place.describes(record.strips[at], beds) }
}

// Nothing is picked from them yet.
pub fn read_sown(entries: [SownEntry], crops: [Crop], farm: Farm) -> List<Sowing> {
  proved require farm.is_consistent()
  proved require every goal in farm.merged_goals {
    crops.first_where(listed => listed.name == goal.crop.name) == goal.crop
  }

  claim if succeeds { rules.are_sound_records(result, farm) }
  claim if succeeds {
    result.size == entries.size and every at, record in result {
      entries[at].describes(record, farm.beds, farm.season.start) and crops.has(record.crop)
    }
  }

  var recorded = List<Sowing>(), bed_positions = Map<Text, Size>()
  if entries.is_empty() { return recorded }

  for at, bed in farm.beds { bed_positions[bed.name] = at }
  for entry in entries {
    crop = crops.first_where(listed => listed.name == entry.crop)
      else fail entry.mistake("it isn't in crops")
    record = entry.read_sowing(crop, entry.read_strips(farm.beds, bed_positions), farm.season)
    entry.check_history(record, farm.beds)
    entry.check_others(record, recorded, farm.season)
    entry.check_trays(record, recorded, farm)
    recorded.push(record)
  }

  recorded
}

fn SownEntry.read_strips(self, beds: [Bed], bed_positions: Map<Text, Size>) -> List<Strip> {
  proved require every name, at in bed_positions { at < beds.size and beds[at].name == name }
  claim if succeeds { are_apart(result) and result.size == @places.size }
  claim if succeeds {
    every at, place in @places { place.describes(result[at], beds) }
  }

  if @places.is_empty() { fail @mistake("it has no feet") }

  var strips = List<Strip>()
  for place in @places {
    name = "bed \"{place.bed}\""
    bed = bed_positions.get(place.bed) else fail @mistake("{name} isn't in beds")
    (first, last) = (place.from_foot, place.to_foot else beds[bed].feet)
    if not 1 <= first <= last <= beds[bed].feet {
      fail @mistake("feet {first} to {last} aren't a part of the {beds[bed].feet} feet of {name}")
    }

    strip = Strip { bed, feet: Span { first, last } }
    if strips.any(other => other.bed == bed and other.feet.meets(strip.feet)) {
      fail @mistake("it lists a foot of {name} twice")
    }

    strips.push(strip)
  }

  strips
}

fn SownEntry.read_days(self, crop: Crop, season: Season) -> Span {
  planted = time.days_between(season.start, @planted)
  cleared = time.days_between(season.start, @cleared)
  if sowing_day(crop, planted) >= season.today { fail @mistake("it isn't started before today") }
  if sowing_day(crop, planted) < 0 { fail @mistake("it's started before the season's start") }
  if planted < season.field_opens { fail @mistake("it's planted before field_opens") }
  if cleared < planted { fail @mistake("it's cleared before it's planted") }
  if cleared >= season.weather.size { fail @mistake("it's cleared after last_box") }
  Span { first: planted, last: cleared }
}

fn SownEntry.read_sowing(self, crop: Crop, strips: [Strip], season: Season) -> Sowing {
  // They lie apart in the farm's beds, which have no more feet than this.
  require strips.sum(strip => strip.length()) <= max_feet

  in_bed = @read_days(crop, season)
  feet = strips.sum(strip => strip.length())
  harvest = sizing.whole_portions(crop.harvest, feet)
  if @portions is some(left) and left > harvest {
    fail @mistake("it has {left} portions, but its feet yield {harvest}")
  }

  // It has lived through the days before this one, whatever their typical weather is.
  at_risk = min(season.today, in_bed.last + 1)
  Sowing {
    crop,
    in_bed,
    window: crop.growth.harvest_window(season.weather, in_bed.first, at_risk),
    strips,
    trays: if crop.seedlings is some(seedlings) {
      sizing.trays_to_fill(seedlings, feet)
    } else {
      0
    },
    portions: List.filled(season.weeks, 0),
    portions_left: @portions,
  }
}

fn SownEntry.check_history(self, record: Sowing, beds: [Bed]) {
  proved require rules.lies_in_beds(record, beds)
  claim succeeds == rules.respects_history(record, beds)

  for strip in record.strips {
    for past in beds[strip.bed].history {
      if record.stay().may_use_feet_of(past) or not past.feet.meets(strip.feet) { continue }

      clash = clash_text(past.is_in_bed_during(record.in_bed))
      fail @mistake("{clash} the past crop \"{past.name}\" in bed \"{beds[strip.bed].name}\"")
    }
  }
}

fn SownEntry.check_others(self, record: Sowing, others: [Sowing], season: Season) {
  claim succeeds == every other in others { rules.respect_each_other(record, other) }

  for other in others {
    if record.stay().may_share_feet(other.stay()) or not record.shares_feet_with(other) { continue }

    clash = clash_text(record.in_bed.meets(other.in_bed))
    fail @mistake("{clash} the \"{other.crop.name}\" planted {season.date(other.in_bed.first)}")
  }
}

fn clash_text(is_at_once: Bool) -> Str {
  if is_at_once { "it shares a foot with" } else { "it breaks its family's rest, with" }
}

fn SownEntry.check_trays(self, record: Sowing, others: [Sowing], farm: Farm) {
  proved require rules.have_enough_trays(others, farm)
  proved require rules.starts_before_today(record.crop, record.in_bed.first, farm.season)
  proved require every other in others { rules.is_sound_record(other, farm) }
  claim if succeeds { rules.have_enough_trays(others + [record], farm) }

  if record.in_bed.first < farm.season.today { return }

  days = Span { first: farm.season.today, last: record.in_bed.first }
  needed = peak_trays(others, days) + record.trays
  if needed > farm.trays {
    fail @mistake("it brings the trays in use to {needed}, and the greenhouse has {farm.trays}")
  }
}
