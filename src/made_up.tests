// Makes up files of readings.
import random
import time
import ./readings { Quantity }

pub fn one_of<T: Copy>(edit rng: random.Rng, choices: [T]) -> T { choices[rng.below(choices.size)] }

// Makes up a file whose lines are mostly alike, though now and then their form or spacing changes.
pub fn any_file(edit rng: random.Rng, quantity: Quantity) -> List<u8> {
  (separator, mark) = one_of(edit rng, [(",", "."), (";", ","), (";", ".")])
  var text = "time{separator}{quantity.column}\n"
  var second = 86_400 * one_of(edit rng, [0, 11_016, 19_723]) - 60 * rng.below(200)
  var thousandths = one_of(edit rng, [4000, 9900, 100, -9900, 19_900, 29_000])
  for _ in 0..1 + rng.below(5) {
    (zone, ahead) = one_of(edit rng, [("Z", 0), ("+01:00", 3600), ("-0945", -35_100)])
    ending = one_of(edit rng, ["\n", "\r\n"])
    step = one_of(edit rng, [60, 60, 60, 60, 60, 20, 90, 600, 3600])
    decimals = one_of(edit rng, [3, 3, 2, 2, 1, 0, 4])
    drift = rng.below(11) - 5
    second += one_of(edit rng, [0, 0, 0, 0, 3600, 86_400, 7])
    for _ in 0..rng.below(150) {
      second += step
      thousandths += drift + rng.below(7) - 3
      stamp = time.format(Moment.from_seconds(second + ahead))[..19]
      cell = (F64(thousandths) / 1000.0).to_fixed(decimals).replace(".", mark)
      text.add("{stamp}{zone}{separator}{if rng.below(300) == 0 { "" } else { cell }}{ending}")
    }
  }

  text.into_bytes()
}

// Changes one byte after the header, if there is one.
pub fn damage(edit rng: random.Rng, edit text: [u8]) {
  body = text.find_or_end('\n') + 1
  if body == text.size { return }
  text[body + rng.below(text.size - body)] = one_of(edit rng, "0159:-.,;Z \r\n#".bytes)
}
