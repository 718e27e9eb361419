// Compares searches with a plain model.
import random
import ../share/entries { Details, MemberNumber, Name }
import ./correction { Id }
import ./corrections { Version }
import ./helpers { missed }

const month_names: List<Text> = [
  "january", "february", "march", "april", "may", "june", "july", "august", "september", "october",
  "november", "december",
]

fn should_match(words: [Text], details: Details) -> Bool {
  word = (words.first() else return true).lower_ascii()
  (its_name, its_year) = (month_names[details.month.month - 1], details.month.year.zero_pad(4))
  if month_names.first_where(it => word == it or word == it[..3]) is some(name)
      and words.get(1) is some(year)
      and year.size == 4
      and year.parse_digits(10) is not none {
    return name == its_name and year == its_year and should_match(words[2..], details)
  }

  text = "1 {details.member_name} {details.member_number} {its_name} {its_year}".lower_ascii()
  is_number =
    word.parse_digits(10) is some(number) and details.member_number.parse_digits(10) == number
  (text.contains(word) or is_number) and should_match(words[1..], details)
}

fn row_for(details: Details) -> Row {
  id = Id { employer_id: "mill", number: 1 }
  Row {
    id,
    version: Version { id, revision: 1 },
    employer: "Mill",
    details,
    stage: :waiting,
    quote: none,
  }
}

test "a month and its year match only that month, whatever the other words are" (seed: u16) {
  var rng = random.new(seed)
  name = month_names[seed % 12]
  lookalikes = [name, name[..3], name.upper_ascii(), "{name[..3]}o", name.first_bytes(4), "May"]
  years = ["2026", "2026", "2025", "0026", "26", "02026", "+026", "-026", "2026,"]
  rows = ["2026", "26", "M1"].flat_map(number => {
    [seed % 12 + 1, 5, 1].flat_map(in_year => ["2026", "2025", "0026"].map(year => row_for(Details {
      ..missed(MemberNumber.of(number) else never, "{year}-{in_year.zero_pad(2)}", 1),
      member_name: Name.of("Ida {lookalikes[rng.below(lookalikes.size)]}") else never,
    })))
  })

  for _ in 0..50 {
    words = List.filled_by(1 + rng.below(4), _ => {
      Text(if rng.below(2) == 0 { lookalikes[rng.below(6)] } else { years[rng.below(years.size)] })
    })

    wanted = read_query(Query { search: words.join([" ", "  ", "\u{a0}"][rng.below(3)]) })
    for row in rows {
      expect matches(row, wanted) == should_match(words, row.details)
    }
  }
}
