// A camp's goal, which is to bring beetles home and lose few ants, and how the camp has done.
import ./name { Name }

pub const beetles_needed = 3

pub data Tally {
  camp: Int,
  carriers: List<Name> = [],  // one for each beetle that has come home
  starved: Int = 0,
  most_starved: Int,  // that the goal allows
}

pub table Verdict | words: Str {
  thrived         | "thrived"
  got_by          | "got by"
  failed          | "failed"
}

pub fn Tally.verdict(self) -> Verdict {
  // **A camp's result is true.** The 3 is written out, so that it can't change by accident.
  claim (result is :thrived) == (@carriers.size >= 3 and @starved <= @most_starved)
  claim (result is :failed) == (@carriers.size < 3 and @starved > @most_starved)

  match (@carriers.size >= beetles_needed, @starved <= @most_starved) {
    (true, true) => :thrived
    (true, false) | (false, true) => :got_by
    (false, false) => :failed
  }
}
