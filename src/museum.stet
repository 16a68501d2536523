// An invented museum. Partners rely on a seed giving the same one on both machines, so a change to
// the words or to the order of the draws breaks games that are under way.
import random { Rng }
import ./facts { Facet, Value, value_count }

pub const object_count = 50

// An object's place in the catalog. Players see it counted from 1.
pub type ObjectId = Int where 0 <= it < object_count

pub data Object { name: Text, facts: [Value; 4] }

pub fn Object.fact(self, facet: Facet) -> Value { @facts[Int(facet)] }

pub data Museum { title: Text, objects: List<Object> } where objects.size == object_count

fn word_list(words: Str) -> List<Text> { words.words().map(word => "{word}") }

const founders = word_list("Ashgrove Bellwether Crake Dunmore Fenwick Larkspur Mothersill Pell")

const themes: List<Text> = [
  "Lost Causes", "Small Wonders", "Doubtful Things", "Idle Inventions",
  "Second Thoughts", "Odd Bequests", "Quiet Marvels", "Unclaimed Goods",
]

const adjectives = word_list("""
  Backward Bashful Blind Borrowed Bottomless Brooding Clockwork Crooked Dancing Dowager's
  Dreaming Drowsy Endless False Ferryman's Folding Forgetful Giant's Grinning Haunted
  Hollow Humming Impatient Jealous Laughing Leaning Lesser Lovesick Lucky Lunar
  Midnight Miniature Nameless Nesting Patient Penitent Pilgrim's Prophetic Restless Shivering
  Sighing Silent Sleepless Sulking Thirsty Tidal Two-Faced Wandering Weeping Whistling
  """)

const nouns = word_list("""
  Abacus Astrolabe Beetle Bell Birdcage Candlestick Casket Chalice Chessman Comb
  Compass Crown Dice Doorknob Drum Egg Fan Flute Fox Gauntlet
  Globe Hare Heron Hourglass Inkwell Key Ladle Lantern Locket Mask
  Mermaid Metronome Mirror Monocle Moth Octopus Orrery Owl Pipe Rattle
  Sextant Slipper Snuffbox Spindle Spyglass Sundial Teapot Thimble Tortoise Weathervane
  """)

// Deals a facet's values out to the objects, so that each value is equally common.
fn deal_values(edit rng: Rng) -> List<Value> {
  var values = List<Value>()
  for id in 0..object_count { values.push(id % value_count) }
  rng.shuffle(edit values)
  values
}

pub fn Museum.invent(edit rng: Rng) -> Museum {
  founder = founders[rng.below(founders.size)]
  theme = themes[rng.below(themes.size)]
  first_words = rng.sample(adjectives, object_count)
  last_words = rng.sample(nouns, object_count)
  var objects = List.filled_by(object_count, id => {
    Object { name: "{first_words[id]} {last_words[id]}", facts: [0; 4] }
  })

  for facet in Facet.all {
    for id, value in deal_values(edit rng) { objects[id].facts[Int(facet)] = value }
  }

  Museum { title: "The {founder} Museum of {theme}", objects }
}

test "every object has its own name, and every value has five objects" (number: Int) {
  var rng = random.new(number)
  objects = Museum.invent(edit rng).objects
  expect Set.of(objects.map(object => object.name)).size == 50
  for facet in Facet.all {
    for value in 0..value_count {
      expect objects.count(object => object.fact(facet) == value) == 5
    }
  }
}
