// The seeds, lists and codes that many tests share.
import ./museum { ObjectId }
import ./seed { Seed }
import ./shortlist { Shortlist }

pub fn seed_of(words: Str) -> Seed { Seed.parse(words) else panic("no words") }

pub fn just(id: ObjectId) -> Shortlist { Shortlist.matching(other => other == id) }

// The objects' numbers, as players see them.
pub fn numbers(list: Shortlist) -> List<Int> { list.ids().map(id => id + 1) }

pub fn list_of(wanted: [Int]) -> Shortlist { Shortlist.matching(id => wanted.has(id + 1)) }

// The codes of one game of "paper moon", named as the Archivist sees them. The Conservator sends
// nine objects for C2 and C3, gets `own_list` for A2 to A4, and then sends five objects for C4.
pub const their_card = "UNB4W-65MMT-EBMMC"
pub const own_card = "SVKFD-LHP67-MAM7L"
pub const nine = "6N4T2-2262A-6SZAY"
pub const own_list = "A7N8E-N2M2A-DUW6T"
pub const five = "2426A-223J2-AHBLH"
pub const mistyped_five = "2426A-223J2-AHBLX"
pub const nine_numbers: List<Int> = [3, 8, 10, 12, 16, 19, 20, 38, 49]
pub const five_numbers: List<Int> = [7, 18, 24, 36, 45]
