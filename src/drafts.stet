// The last two stages of a file: a draft, in which every block has its code, and a candidate, which
// is a draft's bytes.

part proofs/drafts

import ./blocks { Artwork }
import ./closeness
import ./coding { Coding }
import ./encoder
import ./format { Code, Dimensions, Style }
import ./meaning { Stored }
import ./promises

// In both, the error is the sum of squared differences over all the pictures.
pub data Draft { style: Style, coding: Coding, error: Int }
pub data Candidate { file: List<u8>, error: Int }

pub fn Draft.encoded(self, artwork: [Artwork], may_use_runs: Bool) -> Candidate {
  proved require @suits(artwork)
  claim result.is_sound(artwork) and result.error == @error
  claim result.file.size <= @planned_size(artwork)
  claim may_use_runs or result.file.size == @planned_size(artwork)

  pictures = artwork.map(art => art.dimensions())
  file = encoder.encode(@style, @coding.entries, pictures, @coding.codes, may_use_runs)
  proof promises_follow(file, self, artwork)
  proof error_follows(file, self, artwork, artwork.size)
  Candidate { file, error: @error }
}

// Takes the other if it fits, and has less error, or has the same and is smaller.
pub fn Candidate.improve(edit self, other: Candidate, space: Size) {
  if other.file.size <= space and (other.error, other.file.size) < (@error, @file.size) {
    self = other
  }
}

// Whether the file keeps the promises in any space that holds it, and has the error that it says.
pub spec fn Candidate.is_sound(self, artwork: [Artwork]) -> Bool {
  promises.are_kept(@file, artwork, @file.size)
    and meaning.end_of(@file) == @file.size
    and @error == promises.total_error(@file, artwork)
}

pub spec fn Candidate.is_as_good_as(self, error: Int, size: Int) -> Bool {
  @error < error or (@error == error and @file.size <= size)
}

pub spec fn Candidate.improves_on(self, other: Candidate, artwork: [Artwork], space: Int) -> Bool {
  @is_as_good_as(other.error, other.file.size)
    and if other.is_sound(artwork) and other.file.size <= space {
      @is_sound(artwork) and @file.size <= space
    }
}

// The size of the draft's file without runs, or 0 if it can't be written.
pub spec fn Draft.planned_size(self, artwork: [Artwork]) -> Int {
  pictures = artwork.map(art => art.dimensions())
  count = @coding.entries.size
  if 1 <= count <= 0xffff_ffff { encoder.planned_size(@style, count, pictures) } else { 0 }
}

pub spec fn Draft.is_good(self, artwork: [Artwork], space: Size) -> Bool {
  @planned_size(artwork) <= space and @suits(artwork)
}

// Whether the codes keep the promises for this artwork, and have the error that the draft says.
pub spec fn Draft.suits(self, artwork: [Artwork]) -> Bool {
  pictures = artwork.map(art => art.dimensions())
  @coding.uses_every_entry()
    and @coding.codes.size == meaning.first_place(pictures, @style.side, artwork.size)
    and every number, art in artwork {
      @suits_art(meaning.first_place(pictures, @style.side, number), art)
    }
    and @error == @error_before(artwork, artwork.size)
}
