// Follows the README in a new project, as a newcomer would, and runs each of its examples twice.

import error
import exec { any_argument }
import io

// A fenced part of the README.
data Listing { language: Text, text: Text }

fn main() {
  listings = listings_in(io.read_text("README.md"))
  package = io.real_path(".")
  io.with_temp_folder(folder => {
    _ = exec.output("stet new barley tool empty", exec.Start { folder })
    project: Path = "{folder}/barley"
    _ = exec.output("stet add {any_argument(package)} seeds/haplopack", exec.Start {
      folder: project,
    })

    for i, listing in listings {
      if listing.language == "limits" { allow_files(project, listing.text) }
      if listing.language == "stet" { run_example(project, listing.text, listings.get(i + 1)) }
    }

    // The last example writes this. Each line is a number, a space, the alleles and a newline.
    size = List.filled_by(3_000, number => "{number}".size + 100_002).sum()
    if io.open("{project}/saved.txt").size() != size { fail error.other("saved.txt isn't whole") }
  })
}

fn listings_in(readme: Str) -> List<Listing> {
  var listings = List<Listing>()
  for i, part in readme.split_text("```").list() {
    (language, text) = part.cut('\n')
    if i % 2 == 1 { listings.push(Listing { language, text: text else "" }) }
  }

  listings
}

fn allow_files(project: Path, limits: Str) {
  settings = io.read_text("{project}/package.stet")
  io.save(
    "{project}/package.stet",
    settings.replace("limits src/main.stet\n  may run nothing\n", limits),
  )
}

// An example has to print the listing that follows it, if that's plain text, and otherwise nothing.
fn run_example(project: Path, code: Str, next: read Listing?) {
  expected = if next is some(listing) and listing.language == "text" {
    listing.text[..]
  } else {
    ""
  }

  io.save("{project}/src/main.stet", code)
  for _ in 0..2 {
    printed = exec.output("stet run", exec.Start { folder: project })
    if printed != expected {
      fail error.other("an example printed {printed}, and not {expected}")
    }
  }

  Console.print("an example ran twice, and printed {expected.lines().size} lines as shown")
}
