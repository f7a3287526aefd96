// The wording of what players are told about the colony.
import ./census { Census }
import ./colony { Colony, News }
import ./pace { Pace, in_seconds }

pub fn status(colony: Colony, pace: Pace) -> Text {
  census = Census.of_ants(colony.ants)
  next_move = in_seconds(colony.ticks_until_move(), pace)
  """
    {colony.ants.size} ants: {census.resting} resting, {census.searching} searching, {census.carrying} carrying.
    {colony.hatched} have hatched and {colony.starved} have starved. The larder has {colony.larder} crumbs.
    The camp is at {colony.ground.camp.label()}, and moves in {next_move}.
    """
}

pub fn announcement(news: News, pace: Pace) -> Text {
  match news {
    :rain_is_near(ticks) => "* The sky darkens. The colony will move in {in_seconds(ticks, pace)}."
    :camp_moved(camp) => "* Rain has washed the trails away! The new camp is at {camp.label()}."
  }
}
