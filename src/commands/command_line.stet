// The options of both commands. The comments on their fields and cases are printed by --help.
import cli
import ../deblend { Fraction }
import ../sphere { SkyPlace }
import ../tiling { TileSize }

// Finds the stars in a grid of pixel counts, and prints a catalog of them as CSV.
pub data Options {
  image: cli.FileOrDash?,  // a line of numbers for each row of pixels, or - for standard input
  references: cli.File?,  // a CSV of x,y or ra,dec or both, magnitude and any magnitude_error
  mask: cli.File?,  // a grid of the same size, which is 0 for each good pixel
  flat: cli.File?,  // a grid of the same size, with the sensitivity that each count is divided by
  padding: F64?,  // the count of a blank frame, which is masked where it's joined to the border
  map: cli.File?,  // where to save a grid that has the id of each pixel's source
  saturation: F64 = 65535.0,  // the count from which a pixel is saturated
  tile: TileSize = 64,  // the widest that a sky tile may be, in pixels
  threshold: Positive = 3.0,  // how many times the sky's noise a pixel has to rise above it
  min_area: Area = 3,  // the fewest connected pixels that count as a detection
  min_dip: Fraction = 0.1,  // the dip that splits a blend, as a share of the lower peak
  radius: Positive = 5.0,  // the radius of the circle that light is measured in, in pixels
  gain: Positive = 1.0,  // electrons for each count
  match_radius: Positive = 2.0,  // how far a reference star may be from its source, in pixels
  command: Command?,
}

type Area = Int where it >= 1

// The bounds keep products and quotients of counts from overflowing.
type Positive = F64 where 1e-20 <= it <= 1e20, "has to be a positive number, from 1e-20 to 1e20"

Options is cli.Cli {
  image as "IMAGE",
  references as "--references FILE",
  mask as "--mask FILE",
  flat as "--flat FILE",
  padding as "--padding COUNT",
  map as "--map FILE",
  saturation as "--saturation COUNT",
  command as "COMMAND"
}

type Command =
  // search saved catalogs (see search --help)
  | search(catalogs: OneOrMore<cli.File>, SearchOptions)

type OneOrMore<T> = List<T> where it.size > 0

pub data SearchOptions {
  near: SkyPlace?,      // the place to search around, in degrees
  within: Arcseconds?,  // how far from that place an entry may be
  brighter_than: F64?,  // the magnitude that an entry has to be below
  unflagged: Bool,      // list only entries that have no flags
} where (near is none) == (within is none), "--near and --within each need the other"

type Arcseconds = F64 where it > 0.0, "has to be above 0"

SearchOptions is cli.Cli {
  near as "--near RA,DEC",
  within as "--within ARCSECONDS",
  brighter_than as "--brighter-than MAGNITUDE"
}

type SearchUsage =
  // Lists the saved entries that pass every option given.
  | search(catalogs: OneOrMore<Text>, SearchOptions)

SearchUsage is cli.Cli

pub type Request =
  | catalog(image: cli.FileOrDash, options: Options)
  | search(catalogs: List<cli.File>, options: SearchOptions)

pub fn read_command_line() -> Request {
  words = Env.args()
  is_search = words.first() is some(word) and word == "search"
  if is_search { check_search_usage(words.map(word => word[..])) }

  options = cli.read<Options>("starcat")
  if options.command is some(:search(catalogs, search_options)) {
    if not is_search {
      fail cli.invalid("starcat", "search has to come before any option")
    }

    return :search(catalogs, search_options)
  }

  image = options.image else fail cli.invalid("starcat", "too few arguments for IMAGE: expected 1")
  :catalog(image, options)
}

// In `Options`, a search inherits the image's options. This refuses those, and gives a help without
// them. It can't replace that reading: package.stet lets the program write only to --map, and for
// such a limit every file has to come from one type.
fn check_search_usage(words: [Str]) { _ = cli.parse<SearchUsage>("starcat", words) }
