// A program that uses the package: follower counts, the age of a post, and columns of file sizes.
import ladder { Column, Ladder, NothingFits, Rung }

const minute = 60
const hour = 60 * minute
const day = 24 * hour

fn show_counts() {
  counts = Ladder.new([
    Rung { threshold: 0, phrase: `{n}` },
    Rung { threshold: 1000, divisor: 1000, phrase: `{n} thousand` },
    Rung { threshold: 1_000_000, divisor: 1_000_000, precision: 1, phrase: `{n} million` },
  ])

  Console.print("Followers")
  for followers in [999, 999_499, 999_500, 1_234_567] {
    label = counts.label(followers)
    Console.print("  {followers} is {label.text}, as is {label.first} to {label.last}")
  }
}

// An interface can sleep until a label changes, in place of redrawing every second.
fn show_redraws() {
  ages = Ladder.new([
    Rung { threshold: 0, phrase: "under a minute ago" },
    Rung {
      threshold: minute,
      divisor: minute,
      phrase: `{n} minutes ago`,
      singular: "a minute ago",
    },
    Rung { threshold: hour, divisor: hour, phrase: `{n} hours ago`, singular: "an hour ago" },
    Rung { threshold: day, phrase: "a day or more ago" },
  ])

  Console.print("A post's age")
  for seconds in [20, 70, 59 * minute, 59 * minute + 30, 3 * hour, 2 * day] {
    label = ages.label(seconds)
    redraw = if label.next_change() is some(next) { "in {next - seconds} s" } else { "never" }
    Console.print("  {seconds} s is {label.text}: redraw {redraw}")
  }
}

// A column can put any file on any rung, so each rung that rounds needs a trace wording.
fn file_sizes() -> Ladder {
  unit = Rung { threshold: 0, precision: 1, fewest_places: 0, most_places: 2, phrase: "" }
  Ladder.new([
    Rung { threshold: 0, phrase: `{n} B` },
    Rung { ..unit, threshold: 1 << 10, divisor: 1 << 10, phrase: `{n} KiB`, trace: `<{n} KiB` },
    Rung { ..unit, threshold: 1 << 20, divisor: 1 << 20, phrase: `{n} MiB`, trace: `<{n} MiB` },
  ])
}

fn show_columns() {
  sizes = file_sizes()

  Console.print("Columns of file sizes")
  for largest in [7_300_000, 2_110_000, 2_100_200] {
    bytes = [400_000, 2_100_000, largest]
    Console.print("  {bytes} is {cells(sizes.column(bytes))}")
  }

  downloads = [7_300_000, 123_400_000, 123_420_000]
  Console.print("{downloads} in a narrow column")
  for limit in reverse 2..=5 {
    column = sizes.column_within(downloads, limit) catch NothingFits { least_limit } {
      Console.print("  {limit} digits: nothing fits in fewer than {least_limit}")
      continue
    }

    Console.print("  {limit} digits: {cells(column)}")
  }

  listing = [0, 4000, 32_100_000]
  Console.print("An empty file and a small one")
  Console.print("  {listing} is {cells(sizes.column_within(listing, 4))}")
}

fn cells(column: Column) -> Text { column.labels.map(label => label.text).join(", ") }

fn main() {
  show_counts()
  show_redraws()
  show_columns()
}
