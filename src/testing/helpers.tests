// What the drawn tests of several modules have in common. None of it uses the program's code.
import random

pub const villages: List<Text> = ["A", "B", "C", "D", "E", "F", "Great G", "H", "I"]

pub const books: List<Text> = [
  "Emma",
  "Kim",
  "Walden",
  "2001: A Space Odyssey",
  "Ivanhoe",
  "Ulysses",
]

// In filters this small, titles share bits and give false leads all the time.
pub type FewBits = Int where 1 <= it <= 40

pub fn pick<T: Copy>(edit rng: random.Rng, choices: [T]) -> T { choices[rng.below(choices.size)] }

// Takes out the spaces that line up a report's columns.
pub fn without_padding(line: Str) -> Text { line.words().list().join(" ") }
