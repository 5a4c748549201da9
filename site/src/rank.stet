// A place in an order. It's in words and on a line of its own, so that it isn't read together with
// a house's number.
pub view Rank(place: Int, words: Str) { <span class="rank muted">"{ordinal(place)} {words}"</span> }

fn ordinal(place: Int) -> Text { "{place}{suffix(place % 100 / 10, place % 10)}" }

table suffix(tens: Int, units: Int) -> Str {
  1 | _ => "th"
  _ | 1 => "st"
  _ | 2 => "nd"
  _ | 3 => "rd"
  _ | _ => "th"
}

expect [1, 2, 3, 4, 11, 12, 21, 113].map(ordinal).join(" ")
  == "1st 2nd 3rd 4th 11th 12th 21st 113th"
