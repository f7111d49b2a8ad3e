// Finds the style that does best with runs. In each round, every style that's left tries one number
// of entries, and it drops out once it can't win or has no more to try. The files are only
// estimated, so no rule about the packed file rests on this.

import parallel
import ./brackets { Bracket }
import ./coding
import ./either_side { Samples }
import ./encoder
import ./format { Style }
import ./sheets { Codebook, Sheet }
import ./styles

// Refining a codebook seldom divides its error by more than this.
const best_gain = 2

// A style's first try adds at least this many entries to the logo's.
const least_extra_entries = 16

// Every try searches the logo's entries, so a large logo makes a race slow. It counts as large if
// it's over both of these. A smaller one is quick to search, and one with a smaller share of the
// space costs little beside the entries that are trained.
const large_logo_bytes = 64 * 1024
const large_logo_share = 8  // This stands for an eighth.

// A try that fitted. `logo_number` says which of the sheet's logos it grew from, and so its style.
pub data Leader { logo_number: Size, count: Size, error: Int }

// A style that's still in the race, and the numbers of entries that it has left to try.
type Entrant { logo_number: Size, bracket: Bracket }

// An entrant's try, with about how large its file would be, and its sum of squared differences.
type Attempt { entrant: Entrant, size: Size, error: Int }

// What the tries so far suggest for the styles that haven't run.
type Outlook =
  | unknown
  | hopeless   // None has fitted, and one was too poor to win even with too many entries.
  | promising  // One has fitted.

type Race {
  sheet: read Sheet,
  samples: read Samples,
  space: Size,
  error_to_beat: Int,
  leader: Leader? = none,
  outlook: Outlook = :unknown,
}

// Returns the best unrefined try, or none if refining it is unlikely to get it below `error`.
pub fn winner(sheet: Sheet, samples: Samples, space: Size, error: Int) -> Leader? {
  var race = Race { sheet, samples, space, error_to_beat: best_gain * error }

  // If the extremes are too large and too poor, the styles between them would be too.
  race.run_heat(styles.is_extreme)
  if race.outlook != :hopeless {
    entered = second_heat(sheet, space)
    race.run_heat(style => entered.has(style))
  }

  race.leader
}

// Returns the styles between the extremes, or just the likeliest of them if the logo is large.
fn second_heat(sheet: Sheet, space: Size) -> List<Style> {
  others = sheet.logos.filter(logo => not styles.is_extreme(logo.style))
  likeliest = sheet.likely_smallest(others) else return []
  if is_large(likeliest, space) { [likeliest.style] } else { others.map(logo => logo.style) }
}

fn is_large(logo: Codebook, space: Size) -> Bool {
  logo.bytes() > large_logo_bytes and logo.bytes() > space / large_logo_share
}

fn Race.run_heat(edit self, is_entered: fn(Style) -> Bool) {
  var entrants = List<Entrant>()
  for logo_number, logo in @sheet.logos {
    if is_entered(logo.style) and @first_bracket(logo) is some(bracket) {
      entrants.push(Entrant { logo_number, bracket })
    }
  }

  while not entrants.is_empty() and @error_to_beat > 0 {
    attempts = parallel.map(entrants, entrant => @attempt(entrant))

    // The whole round is scored first, so that each entrant is judged against the best of it.
    for attempt in attempts { @score(attempt) }
    if @outlook == :unknown and attempts.any(attempt => @is_beaten(attempt)) {
      @outlook = :hopeless
    }

    entrants = attempts.filter_map(attempt => @next_round(attempt))
  }
}

// Starts from the leader's number of entries, or else from as many as would fit without runs.
fn Race.first_bracket(self, logo: Codebook) -> Bracket? {
  likely = @leader?.count else encoder.most_entries(logo.style, @sheet.pictures, @space) else 0
  logo.bracket(@space, max(likely, logo.count_with(least_extra_entries)))
}

// This is much quicker than making the file if many blocks hang over an edge, as those of icons do.
fn Race.attempt(self, entrant: Entrant) -> Attempt {
  logo = @sheet.logos[entrant.logo_number]
  Codebook { style, entries } = logo.trained(@samples, entrant.bracket.count)
  (coded, error) = coding.assign_roughly(@sheet.all, entries, style)
  file = encoder.encode(style, coded.entries, @sheet.pictures, coded.codes, may_use_runs: true)
  Attempt { entrant, size: file.size, error }
}

fn Race.score(edit self, attempt: Attempt) {
  Attempt { entrant, size, error } = attempt
  if size > @space { return }
  @outlook = :promising
  if error < @error_to_beat {
    @leader = Leader { logo_number: entrant.logo_number, count: entrant.bracket.count, error }
    @error_to_beat = error
  }
}

// A file that's too large would only get worse with fewer entries.
fn Race.is_beaten(self, attempt: Attempt) -> Bool {
  attempt.size > @space and attempt.error >= @error_to_beat
}

// Returns none if the entrant drops out.
fn Race.next_round(self, attempt: Attempt) -> Entrant? {
  if @is_beaten(attempt) { return none }
  Entrant { ..attempt.entrant, bracket: try attempt.entrant.bracket.after(attempt.size) }
}
