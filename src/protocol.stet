// The commands that a player can type.
import ./grid { Cell, Direction }
import ./orders { Order, Place, Stride }

pub type Command =
  | order(Order)
  | stop
  | look
  | watch
  | status
  | mills
  | beetles
  | history
  | scores
  | camps
  | who
  | help
  | quit

pub const help = """
  The ants are blind, and follow each other's scent. When a trail meets itself
  they march in a circle, a mill, until they starve. You can see. Draw them out,
  and you score each one that then reaches food or home.

  A camp thrives if 3 of its 5 beetles come home and at most 1% of the colony
  starves. It gets by with one of those, and fails with neither. A beetle spoils
  after a minute, or in the rain. It takes a party of 20 to carry one, at half
  speed, and fewer drop it. At the camp, try: lead, go beetle, lift, go home.
  Away from it, where ants are about, try: go beetle, call, lift, go home.
  You lead a party around food and the camp, since it breaks up in either.
  Everyone is warned once when a mill is about to starve, and you are when your
  party is.

  Orders are carried out one after another, so you can type a whole plan ahead.
    go PLACE      walk there
    lay PLACE     walk there, laying fresh scent that any follower will take
    drag PLACE    fetch the nearest leaf and drag it there, to block a path
    lead          gather up to 40 of the ants beside you, to follow your scent
    call          like lead, but ants in no party come from up to 5 cells away
    lift          have 20 or more of your party pick up the beetle beside you
    dismiss       let your party go
    stop          drop all your orders
  A PLACE is X,Y or home, food (the nearest), mill (the largest), mill N,
  beetle (the nearest that isn't carried), beetle N, or a direction and a number
  of steps, as in ne 5. Try: go mill, and then lay food.

    look          the map
    watch         the map every two seconds, until you type watch again
    mills         how many ants each mill holds, and how long they can last
    beetles       where each beetle is, who carries it, and when it spoils
    history       the latest mills, and who drew their ants out
    scores        the best scouts, by ants saved and then by beetles brought home
    camps         the latest camps' results, and the runs of thriving camps
    status        a count of the colony, and how near the camp is to its goal
    who           the scouts who are here
    quit          leave
  """

pub fn parse(line: [u8]) -> Command? {
  text = (try line.utf8()).lower_ascii().replace(",", " ")
  words = text.words().list()
  match words {
    ["go", ..] => :order(:go(try parse_place(words[1..])))
    ["lay", ..] => :order(:lay(try parse_place(words[1..])))
    ["drag", ..] => :order(:drag(try parse_place(words[1..])))
    ["lead"] => :order(:lead)
    ["call"] => :order(:call)
    ["lift"] => :order(:lift)
    ["dismiss"] => :order(:dismiss)
    ["stop"] => :stop
    ["look"] | ["l"] => :look
    ["watch"] => :watch
    ["status"] => :status
    ["mills"] => :mills
    ["beetles"] => :beetles
    ["history"] => :history
    ["scores"] => :scores
    ["camps"] => :camps
    ["who"] => :who
    ["help"] => :help
    ["quit"] => :quit
    else => none
  }
}

fn parse_place(words: [Str]) -> Place? {
  match words {
    ["home"] | ["camp"] => :home
    ["food"] => :food
    ["mill"] => :mill(none)
    ["mill", number] => :mill(try number.to_int())
    ["beetle"] => :beetle(none)
    ["beetle", number] => :beetle(try number.to_int())
    [direction] => :away(try Direction.from_name(direction), 1)
    [first, second] => {
      number = try second.to_int()
      if Direction.from_name(first) is some(direction) {
        return :away(direction, try Stride.of(number))
      }

      :spot(try Cell.at(try first.to_int(), number))
    }
    else => none
  }
}
