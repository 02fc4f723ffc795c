// A save is only a valley's number and some moves, so it comes back as it was only while dealing,
// prices, roads and trade stay as they are. These figures were recorded from the version that
// people have saved with. If one changes, so do their games: undo the change, and keep the figure.
import ./recipe { Hands, Recipe }
import ./towns { Town }
import ./valley { Valley, valley_count }

// FNV-1a, taken a number at a time. A change to any one of the numbers changes it.
type Fingerprint { value: u64 = 0xcbf2_9ce4_8422_2325 }

fn Fingerprint.add(edit self, numbers: [Int]) {
  for number in numbers { @value = (@value ^ u64.wrap(number)) *% 0x100_0000_01b3 }
}

fn Fingerprint.add_name(edit self, name: Str) {
  for letter in name.bytes { @add([letter]) }
}

fn Fingerprint.add_recipe(edit self, of: Recipe) { @add([of.flour, of.pork, of.ginger, of.chili]) }
fn Fingerprint.add_hands(edit self, of: Hands) { @add([of.flour, of.pork, of.ginger, of.chili]) }

test "every valley's towns and households keep their tastes" {
  set_time_limit(120s)
  var print = Fingerprint {}
  for number in 1..=9999 {
    land = Valley(number)
    for town in Town.all {
      print.add_recipe(land.taste(town))
      for taste in land.households(town) { print.add_recipe(taste) }
    }
  }

  expect print.value == 6_295_880_975_782_834_433
}

test "every valley keeps its applicants, for every year and town" {
  set_time_limit(120s)
  var print = Fingerprint {}
  for number in 1..=9999 {
    land = Valley(number)
    for year in 1..=30 {
      for town in Town.all {
        for applicant in land.applicants(year, town) {
          print.add_name(applicant.name)
          print.add_hands(applicant.hands)
          print.add([applicant.years])
        }
      }
    }
  }

  expect print.value == 316_956_137_335_607_024
}
