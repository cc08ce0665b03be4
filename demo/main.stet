// A program that uses the package: follower counts, the age of a post, and columns of file sizes.
import ladder { Ladder, Rung }

const minute = 60
const hour = 60 * minute
const day = 24 * hour

fn show_counts() {
  counts = Ladder.new([
    Rung { threshold: 0, phrase: `{n}` },
    Rung { threshold: 1000, divisor: 1000, phrase: `{n} thousand` },
    Rung { threshold: 1_000_000, divisor: 1_000_000, precision: 1, phrase: `{n} million` },
  ])

  Console.print("Followers")
  for followers in [999, 999_499, 999_500, 1_234_567] {
    label = counts.label(followers)
    Console.print("  {followers} is {label.text}, as is {label.first} to {label.last}")
  }
}

// An interface can sleep until a label changes, in place of redrawing every second.
fn show_redraws() {
  ages = Ladder.new([
    Rung { threshold: 0, phrase: "under a minute ago" },
    Rung {
      threshold: minute,
      divisor: minute,
      phrase: `{n} minutes ago`,
      singular: "a minute ago",
    },
    Rung { threshold: hour, divisor: hour, phrase: `{n} hours ago`, singular: "an hour ago" },
    Rung { threshold: day, phrase: "a day or more ago" },
  ])

  Console.print("A post's age")
  for seconds in [20, 70, 59 * minute, 59 * minute + 30, 3 * hour, 2 * day] {
    label = ages.label(seconds)
    redraw = if label.next_change() is some(next) { "in {next - seconds} s" } else { "never" }
    Console.print("  {seconds} s is {label.text}: redraw {redraw}")
  }
}

fn show_columns() {
  sizes = Ladder.new([
    Rung { threshold: 0, phrase: `{n} B` },
    Rung { threshold: 1 << 10, divisor: 1 << 10, precision: 1, phrase: `{n} KiB` },
    Rung { threshold: 1 << 20, divisor: 1 << 20, precision: 1, phrase: `{n} MiB` },
  ])

  Console.print("Columns of file sizes")
  for bytes in [[400_000, 2_100_000, 7_300_000], [400_000, 2_100_000, 2_110_000]] {
    texts = sizes.column(bytes).labels.map(label => label.text)
    Console.print("  {bytes} is {texts.join(", ")}")
  }
}

fn main() {
  show_counts()
  show_redraws()
  show_columns()
}
