// The four kinds of fact that an object has, and which partner sees each.

pub type Facet = material | maker | room | history

pub table Role | title: Str    | facets: [Facet; 2] {
  conservator  | "Conservator" | [:material, :maker]
  archivist    | "Archivist"   | [:room, :history]
}

pub fn Role.partner(self) -> Role {
  if self is :conservator { :archivist } else { :conservator }
}

pub fn Role.sees(self, facet: Facet) -> Bool { @facets.has(facet) }

pub fn Role.facet_names(self) -> Text { "{@facets[0].name} and {@facets[1].name}" }

// Every fact is seen by exactly one partner.
claim every role: Role {
  every facet: Facet { role.sees(facet) != role.partner().sees(facet) }
}

// The Conservator sees material and maker, which leaves room and history to the Archivist.
claim every facet: Facet {
  Role.conservator.sees(facet) == (facet is :material | :maker)
}

// One of the two facets that a partner sees.
pub type Column = Int where 0 <= it < 2

// Its place among the facets of the partner who sees it.
pub fn Facet.column(self) -> Column {
  if self is :material | :room { 0 } else { 1 }
}

claim every role: Role {
  every facet: Facet {
    if role.sees(facet) { role.facets[facet.column()] == facet }
  }
}

pub const value_count = 10
pub const family_count = 3

// One of a facet's values, such as amber among the materials.
pub type Value = Int where 0 <= it < value_count

// A group of a facet's values, such as the metals.
pub type Family = Int where 0 <= it < family_count

pub table family_of(value: Value) -> Family {
  0..=2 => 0
  3..=5 => 1
  else  => 2
}

table value_names(facet: Facet) -> [Str; value_count] {
  :material => ["brass", "pewter", "silver", "jade", "marble", "obsidian", "amber", "bone", "coral", "ebony"]
  :maker    => ["Okafor", "Quill", "Tanaka", "Anselm", "Hildreth", "Tenzin", "Duval", "Marchetti", "Rook", "Zelenka"]
  :room     => ["Attic", "Belfry", "Turret", "Cistern", "Crypt", "Vault", "Aviary", "Gazebo", "Maze", "Orangery"]
  :history  => ["ransomed", "smuggled", "stolen", "bartered", "pawned", "wagered", "buried", "mislaid", "scorched", "sunk"]
}

table family_names(facet: Facet) -> [Str; family_count] {
  :material => ["metal", "stone", "once alive"]
  :maker    => ["clockmaker", "hermit", "forger"]
  :room     => ["upstairs", "underground", "in the garden"]
  :history  => ["crime", "deal", "mishap"]
}

pub fn Facet.value_name(self, value: Value) -> Text { value_names(self)[value] }

pub fn Facet.family_name(self, family: Family) -> Text { family_names(self)[family] }

pub fn Facet.title(self) -> Text { @name[..1].upper_ascii() + @name[1..] }

// Words that can follow "something", as in "something made of amber".
pub fn Facet.phrase(self, value: Value) -> Text {
  name = @value_name(value)
  match self {
    :material => "made of {name}"
    :maker => "made by {name}"
    :room => "kept in the {name}"
    :history => "once {name}"
  }
}

test "no two values share a name" {
  var names = Set<Text>()
  for facet in Facet.all {
    for value in 0..value_count { names.add(facet.value_name(value)) }
  }

  expect names.size == 40
}
