// The recipes that subtract some channels from others, and their weights.
import ./decimals { Places }
import ./equipment { Contact, Group, Neighbors, Polarity }
import ./wiring { Wiring }

// The indexes of channels whose signals are averaged. Many recipes may share one.
pub type Side = Frozen<List<Size>>

// The average of the `plus` channels, less the average of the `minus` channels.
pub data Recipe { name: Text, plus: Side, minus: Side }

pub spec fn Recipe.is_sound(self, wired: Wiring) -> Bool {
  is_sound_side(@plus, wired) and is_sound_side(@minus, wired)
}

spec fn is_sound_side(side: [Size], wired: Wiring) -> Bool {
  side.size > 0 and every index in side { index < wired.channels.size and wired.is_good(index) }
}

// The true weights are whole numbers over this divisor.
pub fn Recipe.divisor(self) -> Int { @plus.size * @minus.size }

// One weight for each of the amplifier's channels.
pub fn Recipe.weights(self, wired: Wiring) -> List<Int> {
  proved require @is_sound(wired)
  claim result.size == wired.channels.size
  claim every index, weight in result {
    weight == @plus.count_of(index) * @minus.size - @minus.count_of(index) * @plus.size
  }

  claim result.sum() == 0

  // Only a connected contact that isn't faulty gets any weight.
  claim every index, weight in result {
    weight == 0
      or (wired.channels[index].contact() is some(contact) and not wired.is_faulty(contact))
  }

  // No held, aux or dead channel does.
  claim every index, weight in result {
    socket = wired.channels[index].socket
    listed = wired.equipment
    if listed.is_held(socket) or listed.auxes.has(socket) or listed.dead.has(socket) { weight == 0 }
  }

  // Held and aux sockets get no weight because no pin is ever in one.
  proof wiring.keeps_sockets_clear(wired)
  var weights = List.filled(wired.channels.size, 0)
  add_weight(edit weights, @plus, @minus.size)
  add_weight(edit weights, @minus, -@plus.size)
  weights
}

// The weights already divided, in units of their last decimal place.
pub fn Recipe.decimal_weights(self, wired: Wiring, places: Places) -> List<Int> {
  proved require @is_sound(wired)
  claim result.size == wired.channels.size
  claim every index, units in result {
    decimals.is_close(units, @weights(wired)[index], @divisor(), places)
  }

  claim result.sum() == 0

  // Rounding gives no weight to a channel that has none, such as a faulty contact's.
  claim every index, weight in @weights(wired) {
    if weight == 0 { result[index] == 0 }
  }

  // Nor does it drop a contact or change its sign, even in the largest average.
  claim if @divisor() <= 8192 {
    every index, weight in @weights(wired) { result[index].sign() == weight.sign() }
  }

  decimals.divide(@weights(wired), @divisor(), places)
}

fn add_weight(edit weights: List<Int>, side: [Size], weight: Int) {
  proved require every index in side { index < weights.size }
  claim weights.size == (old weights).size
  claim weights.sum() == (old weights).sum() + side.size * weight
  claim every index in 0..weights.size {
    weights[index] == (old weights)[index] + side.count_of(index) * weight
  }

  for channel in side { weights[channel] += weight }
}

// A recipe for each two neighbors that both work. Nothing bridges the gap that a faulty one leaves.
pub fn bipolar(wired: Wiring) -> List<Recipe> {
  claim every recipe in result { recipe.is_sound(wired) }

  // The claims below say which contacts a recipe has. Only this one says that its row isn't scaled.
  claim every recipe in result { recipe.divisor() == 1 }

  claim every recipe in result {
    recipe.contacts(wired) is some(pair) and wired.equipment.are_neighbors(pair.low, pair.high)
  }

  claim every pair: Neighbors {
    if wired.equipment.are_neighbors(pair.low, pair.high)
        and wired.works(pair.low)
        and wired.works(pair.high) {
      any recipe in result { recipe.contacts(wired) == pair }
    }
  }

  // No pair comes twice. Nor can it come the other way round, since `low` has the lower number.
  claim every pair: Neighbors { result.count(recipe => recipe.contacts(wired) == pair) <= 1 }

  pairs = wired.equipment.neighbors()

  // The neighbors have no repeats, and the filter adds none.
  prove every pair: Neighbors { pairs.count_of(pair) <= 1 }
  recipes = pairs.filter_map(pair => compare(wired, pair))
  prove every pair: Neighbors {
    recipes.count(recipe => recipe.contacts(wired) == pair) <= pairs.count_of(pair)
  }

  // Each pair that works gets through the filter.
  prove every pair in pairs {
    if wired.works(pair.low) and wired.works(pair.high) {
      any recipe in recipes { recipe.contacts(wired) == pair }
    }
  }

  recipes
}

// The two contacts of a recipe that subtracts one channel from one other.
spec fn Recipe.contacts(self, wired: Wiring) -> Neighbors? {
  if @plus.size != 1 or @minus.size != 1 { return none }
  low = try (try wired.channels.get(@plus[0])).contact()
  high = try (try wired.channels.get(@minus[0])).contact()
  Neighbors { low, high }
}

// Returns none if either contact is faulty or unplugged.
pub fn compare(wired: Wiring, pair: Neighbors) -> Recipe? {
  claim (result is not none) == (wired.works(pair.low) and wired.works(pair.high))
  claim if result is some(recipe) { recipe.is_sound(wired) and recipe.contacts(wired) == pair }

  low = try wired.good_channel_of(pair.low)
  high = try wired.good_channel_of(pair.high)
  Recipe {
    name: "{wired.equipment.label(pair.low)}-{wired.equipment.label(pair.high)}",
    plus: alone(low),
    minus: alone(high),
  }
}

// The channels of a group's working contacts: each of them once, and no others.
pub spec fn working_channels(wired: Wiring, group: Group) -> [Int] {
  claim every i in 0..result.size, j in 0..i { result[j] < result[i] }
  claim every index in result {
    wired.channels.get(index)?.contact() is some(contact)
      and group.has(contact)
      and wired.works(contact)
  }

  claim every contact: Contact {
    if group.has(contact) and wired.works(contact) {
      any index in result { wired.channels.get(index)?.contact() == contact }
    }
  }

  range_list(0, wired.channels.size).filter(index => is_member(wired, group, index))
}

spec fn is_member(wired: Wiring, group: Group, index: Int) -> Bool {
  wired.channels.get(index)?.contact() is some(contact)
    and group.has(contact)
    and not wired.is_faulty(contact)
}

// What a recipe computes, without its name.
pub spec data Sides { plus: List<Int>, minus: List<Int> }

pub spec fn Recipe.sides(self) -> Sides { Sides { plus: @plus, minus: @minus } }

// Each working contact is set against them all, unless it's the only one.
pub spec fn average_sides(wired: Wiring, group: Group) -> [Sides] {
  everyone = working_channels(wired, group)
  if everyone.size < 2 { return [] }
  everyone.map(channel => if wired.equipment.polarity == :contact_minus_average {
    Sides { plus: [channel], minus: everyone }
  } else {
    Sides { plus: everyone, minus: [channel] }
  })
}

// In the table, an average is divided by its number of contacts, and each of them counts for
// something. So its row is never a flat line, and takes in no signal from outside the group.
pub proof fn average_weighs_its_group(wired: Wiring, group: Group, recipe: Recipe) {
  require recipe.is_sound(wired), average_sides(wired, group).has(recipe.sides())
  claim recipe.divisor() == working_channels(wired, group).size
  claim every index, weight in recipe.weights(wired) {
    (weight != 0) == working_channels(wired, group).has(index)
  }
}

// For each group, a recipe that sets each working contact against the average of them all.
pub fn averages(wired: Wiring, groups: [Group]) -> List<Recipe> {
  claim every recipe in result { recipe.is_sound(wired) }
  claim result.map(recipe => recipe.sides())
    == groups.flat_map(group => average_sides(wired, group))

  var recipes = List<Recipe>()
  for group in groups { recipes.append(average(wired, group)) }
  recipes
}

fn average(wired: Wiring, group: Group) -> List<Recipe> {
  claim every recipe in result { recipe.is_sound(wired) }
  claim result.map(recipe => recipe.sides()) == average_sides(wired, group)

  if is_too_small(wired, group) { return [] }
  everyone = Frozen.of(members(wired, group))
  polarity = wired.equipment.polarity else Polarity.average_minus_contact
  var recipes = List<Recipe>()
  for channel in everyone {
    contact = wired.channels[channel].contact() else panic("a group's member has a contact")
    label = wired.equipment.label(contact)
    recipes.push(match polarity {
      :average_minus_contact => Recipe {
        name: "avg({group.name})-{label}",
        plus: everyone,
        minus: alone(channel),
      }
      :contact_minus_average => Recipe {
        name: "{label}-avg({group.name})",
        plus: alone(channel),
        minus: everyone,
      }
    })
  }

  recipes
}

// A contact that's alone would be compared with itself, and give a flat line.
pub fn is_too_small(wired: Wiring, group: Group) -> Bool {
  claim result == average_sides(wired, group).is_empty()

  members(wired, group).size < 2
}

// The channels of the group's working contacts, in order.
fn members(wired: Wiring, group: Group) -> List<Size> {
  claim every index in result { index < wired.channels.size and wired.is_good(index) }
  claim result == working_channels(wired, group)

  var found = List<Size>()
  for index, channel in wired.channels {
    contact = channel.contact() else continue
    if group.has(contact) and not wired.is_faulty(contact) { found.push(index) }
  }

  found
}

fn alone(channel: Size) -> Side {
  channels: List<Size> = [channel]
  Frozen.of(channels)
}
