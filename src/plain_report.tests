// Works out the whole report the slow way, from README.md and NOTES.md. From the program it borrows
// only the made-up trips and their true odds, the hash, and a model's layout, training, balancing
// and log odds. Each of those has tests of its own.
import ./balance { balanced }
import ./features { SlotCount, slot_of }
import ./layout { Layout }
import ./model { Model }
import ./trips { Conditions, Trip }
import ./world { World }

pub data Request {
  trips: Size,
  test_trips: Size,
  districts: Size,
  slots: SlotCount,
  private_slots: Size,
  epochs: Size,
  top: Size,
  seed: u64,
  balance: Bool = false,
}

// `fields` has the district, hour, weather and road, each counted from 1, or 0 if it's left out.
data Seen { name: Text, fields: List<Int>, trips: Int }

// Returns the report's lines, with one space between words.
pub fn expected_lines(request: Request) -> List<Text> {
  Request { slots, top, .. } = request
  world = World { seed: request.seed, districts: u32(request.districts) }
  training = world.make_trips(request.trips)
  held_back = copy world.make_trips(request.trips + request.test_trips)[request.trips..]

  all = ranked_features(training)
  var staying = copy all, moved = List<Seen>()
  while moved.size < request.private_slots {
    next = copy colliding(staying, slots).first() else break
    staying.retain(it => it != next)
    moved.push(next)
  }

  shared_only = fit(Layout.new(slots, []), training, request)
  with_private = fit(Layout.new(slots, moved.map(it => it.packed())), training, request)
  average = (F64(claims(training) + 1) / F64(training.size - claims(training) + 1)).ln()
  var lines: List<Text> = [
    "Trips trips claims",
    row("for training", request.trips, claims(training)),
    row("held back", request.test_trips, claims(held_back)),
    "",
    "Error on held-back trips log loss Brier score",
    "average claim rate {errors(held_back, _ => average)}",
    "shared slots only {errors(held_back, it => shared_only.log_odds(it))}",
    "with private slots {errors(held_back, it => with_private.log_odds(it))}",
    "true odds {errors(held_back, it => world.log_odds(it))}",
    "",
  ]
  lines += collision_lines(all, staying, slots)

  for rank, seen in moved.first_items(top) {
    if rank == 0 {
      lines += ["", "Most frequent with a private slot trips weight"]
    }

    lines.push(
      "{seen.name} {seen.trips.with_commas()} {with_private.weights[slots + rank].to_fixed(4)}"
    )
  }

  for rank, seen in colliding(staying, slots).first_items(top) {
    if rank == 0 {
      lines += ["", "Most frequent that still collide trips slot shared with"]
    }

    others = staying.count(it => it != seen and it.slot(slots) == seen.slot(slots))
    lines.push("{seen.name} {seen.trips.with_commas()} {seen.slot(slots)} {others.with_commas()}")
  }

  lines
}

fn fit(layout: Layout, training: [Trip], request: Request) -> Model {
  model = Model.fit(layout, in_plain_order(training), request.epochs)
  if request.balance { balanced(model, training) } else { model }
}

pub fn in_plain_order(trips: [Trip]) -> List<Trip> {
  if trips.is_empty() { return [] }
  ranked = trips.sorted_by(trip => {
    Conditions { district, hour, weather, road } = trip.conditions
    (district, hour, Int(weather), Int(road), trip.had_claim)
  })

  var stride = 1
  while stride * 1_000_000 <= 618_034 * trips.size or stride.gcd(trips.size) > 1 { stride += 1 }
  List.filled_by(trips.size, turn => ranked[turn * stride % trips.size])
}

fn collision_lines(all: [Seen], staying: [Seen], slots: SlotCount) -> List<Text> {
  shared_only = colliding(all, slots)
  with_private = colliding(staying, slots)
  [
    "Collisions among {all.size.with_commas()} features before after",
    row("shared slots", slots, slots),
    row("private slots", 0, all.size - staying.size),
    row("collisions", all.size - slots_used(all, slots), staying.size - slots_used(staying, slots)),
    row("slots with a collision", slots_used(shared_only, slots), slots_used(with_private, slots)),
    row("features that collide", shared_only.size, with_private.size),
    "their share of all uses {share(shared_only, all)} {share(with_private, all)}",
  ]
}

fn row(label: Str, first: Int, second: Int) -> Text {
  "{label} {first.with_commas()} {second.with_commas()}"
}

fn ranked_features(trips: [Trip]) -> List<Seen> {
  var by_name = Map<Text, Seen>()
  for trip in trips {
    Conditions { district, hour, weather, road } = trip.conditions
    names: List<Text> = ["district {district}", "{Int(hour).zero_pad(2)}h", weather.name, road.name]
    values = [Int(district), Int(hour) + 1, Int(weather) + 1, Int(road) + 1]
    for choice in 1..16 {
      fields = List.filled_by(4, i => values[i] * ((choice >> i) & 1))
      name = List.filled_by(4, i => i).filter(i => fields[i] > 0).map(i => names[i]).join(", ")
      by_name.get_or_insert(name, Seen { name, fields, trips: 0 }).trips += 1
    }
  }

  by_name.values().sorted_by(it => (-it.trips, it.fields[..]))
}

fn Seen.packed(self) -> u32 {
  u32(@fields[0] * 2048 + @fields[1] * 64 + @fields[2] * 8 + @fields[3])
}

fn Seen.slot(self, slots: SlotCount) -> u32 { slot_of(@packed(), slots) }

fn colliding(features: [Seen], slots: SlotCount) -> List<Seen> {
  by_slot = features.group_by(it => it.slot(slots))
  features.filter(it => by_slot[it.slot(slots)].size > 1)
}

fn slots_used(features: [Seen], slots: SlotCount) -> Int {
  Set.of(features.map(it => it.slot(slots))).size
}

fn share(part: [Seen], all: [Seen]) -> Text {
  "{(F64(100 * part.sum(it => it.trips)) / F64(all.sum(it => it.trips))).to_fixed(2)}%"
}

fn claims(trips: [Trip]) -> Int { trips.count(trip => trip.had_claim) }

fn errors(trips: [Trip], log_odds: fn(Conditions) -> F64) -> Text {
  var log_loss = 0.0, brier = 0.0
  for trip in trips {
    odds = log_odds(trip.conditions).exp()
    chance_of_outcome = (if trip.had_claim { odds } else { 1.0 }) / (1.0 + odds)
    log_loss -= chance_of_outcome.ln()
    brier += (1.0 - chance_of_outcome).powi(2)
  }

  "{(log_loss / F64(trips.size)).to_fixed(6)} {(brier / F64(trips.size)).to_fixed(6)}"
}
