// How the page writes its figures.
import ./rules/athletes { Centimeters, Speed }
import ./rules/crew { Balance }
import ./rules/plan { Angle }
import ./rules/timing { Seconds }

fn tenths(count: Int) -> Text { "{count / 10}.{count % 10}" }

pub fn speed(amount: Speed) -> Text { tenths(amount) }

pub fn meters(length: Centimeters) -> Text { "{length / 100}.{(length % 100).zero_pad(2)}" }

pub fn margin(difference: Seconds) -> Text {
  "{if difference < 0.00 { "−" } else { "+" }}{difference.abs()}"
}

// A total of a minute or more is written in minutes and seconds.
pub fn total(time: Seconds) -> Text {
  if time < 60.00 { return "{time}" }
  "{time.units / 6000}:{(time.units / 100 % 60).zero_pad(2)}.{(time.units % 100).zero_pad(2)}"
}

pub fn capitalized(word: Str) -> Text { "{word[..1].upper_ascii()}{word[1..]}" }

pub fn place(rank: Int) -> Str {
  ["first", "second", "third", "fourth", "fifth", "sixth"][rank - 1]
}

pub fn angle(amount: Angle) -> Text {
  if amount == 0 { return "Straight" }
  "{tenths(amount.abs())}° {if amount < 0 { "left" } else { "right" }}"
}

pub fn balance(center: Balance) -> Text {
  along = if center.forward < 0 { "back" } else { "forward" }
  across = if center.right < 0 { "left" } else { "right" }
  "{center.forward.abs()} mm {along}, {center.right.abs()} mm {across}"
}

pub fn handling(center: Balance) -> Str {
  if center.forward > 30 { return "Nose-heavy: calms the swing, but plows the ice." }
  if center.forward < -30 { return "Tail-heavy: glides fast, but keeps on swinging." }
  "Level: a fair glide and a fair swing."
}

expect speed(405) == "40.5" and meters(7) == "0.07" and meters(130) == "1.30"
expect margin(-0.05) == "−0.05" and margin(1.20) == "+1.20"
expect total(59.99) == "59.99" and total(60.00) == "1:00.00" and total(160.08) == "2:40.08"
expect capitalized("heat") == "Heat"
expect angle(-5) == "0.5° left" and angle(50) == "5.0° right"
