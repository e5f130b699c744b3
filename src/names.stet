// Names for the people of the town, which follow the fashion of their time.
import random { Rng }
import ./lives { Sex, Year }

table given_names(sex: Sex, born: Year) -> Str {
  :female | 1530..=1719 => "Agnes Alice Avis Cicely Dorcas Edith Grace Isabel Joan Judith Lettice Mercy Parnel Prudence Sybil Tamsin Ursula Winifred"
  :female | 1720..=1879 => "Abigail Ann Betsy Charlotte Eliza Esther Fanny Hannah Harriet Jemima Kezia Lydia Martha Phoebe Rachel Sarah Sophia Susan"
  :female | _           => "Ada Beryl Clara Doris Edna Elsie Florence Gwen Hilda Iris Ivy Joyce Mabel Nora Olive Peggy Ruby Vera"
  :male   | 1530..=1719 => "Ambrose Barnaby Clement Digory Edmund Giles Hugh Humphrey Jasper Martin Miles Nicholas Oliver Piers Ralph Roger Simon Tobias"
  :male   | 1720..=1879 => "Abel Amos Caleb Daniel Edwin Eli Enoch George Henry Isaac Jacob Jonas Josiah Matthew Reuben Samuel Silas Thomas"
  :male   | _           => "Albert Alfred Arthur Cecil Cyril Dennis Eric Ernest Frank Harold Leslie Norman Percy Ronald Sidney Stanley Victor Wilfred"
}

table rare_names(sex: Sex) -> Str {
  :female => "Amy Audrey Barbara Beatrix Bridget Celia Charity Damaris Dinah Dorothy Ellen Emma Eunice Faith Frances Helen Honor Hope Jane Julia Keren Leah Lois Lucy Mary Maud Miriam Naomi Patience Rhoda Rose Ruth Selina Tabitha Verity Zillah"
  :male   => "Aaron Adam Andrew Anthony Asa Basil Bernard Colin David Elias Ezra Felix Francis Gabriel Gideon Gilbert James Jesse Joel John Lewis Luke Mark Nathan Noah Owen Paul Peter Philip Richard Robert Seth Stephen Titus Walter William"
}

const surname_starts = "Ash Black Bram Brock Cald Carr Crow Dun Fair Fen Gold Hal Hart Hazel Holl Kest Lang Lark Mar Nettle Oak Pen Red Rook Sand Sedge Thorn Wick Win Yar"

const surname_ends =
  "by combe cott den field ford ham hurst ley low more ridge shaw stone ton well wood worth"

// Namesakes are confusing in a chain, so this avoids the names that are taken. A family that has
// used up the fashionable ones turns to those of other times, and then to rare ones.
pub fn given_name(edit rng: Rng, sex: Sex, born: Year, taken: [Text]) -> Text {
  for list in [
    given_names(sex, born),
    given_names(sex, lives.first_year),
    given_names(sex, 1720),
    given_names(sex, lives.last_year),
    rare_names(sex),
  ] {
    free = list.words().filter(name => not taken.any(other => other == name))
    if not free.is_empty() { return free[rng.below(free.size)] }
  }

  any_word(edit rng, given_names(sex, born))
}

pub fn surname(edit rng: Rng) -> Text {
  start = any_word(edit rng, surname_starts)
  end = any_word(edit rng, surname_ends)

  // Holl and ley make Holley.
  if start.ends_with(end.first_bytes(1)) { start + end[1..] } else { start + end }
}

fn any_word(edit rng: Rng, list: Str) -> Text {
  words = list.words().list()
  words[rng.below(words.size)]
}
