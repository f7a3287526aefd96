// What became of a mill's ants, and who drew them out.
import ./name { Name }

// A mill's ant is settled when it starves, or when it's safe at food or home.
pub type Fate = starved | escaped_alone | rescued(by: Name)

pub data Record {
  number: Int,
  most_caught: Int = 0,  // at one time
  starved: Int = 0,
  escaped_alone: Int = 0,
  rescued: Map<Name, Int> = Map(),  // by each scout
}

pub fn Record.rescued_by(self, scout: Name) -> Int { @rescued.get(scout) else 0 }

pub fn Record.add(edit self, fate: Fate) {
  // **Each ant is recorded once,** and no scout gains but the one who drew it out.
  claim @starved == old @starved + if fate is :starved { 1 } else { 0 }
  claim @escaped_alone == old @escaped_alone + if fate is :escaped_alone { 1 } else { 0 }
  claim every scout: Name {
    @rescued_by(scout) == (old self).rescued_by(scout) + if fate == :rescued(scout) { 1 } else { 0 }
  }

  match fate {
    :starved => @starved += 1
    :escaped_alone => @escaped_alone += 1
    :rescued(scout) => @rescued.get_or_insert(scout, 0) += 1
  }
}
