// The wording of what players ask about the colony.
import ./census { Census }
import ./colony { Colony }

pub fn status(colony: Colony) -> Text {
  census = Census.of_ants(colony.ants)
  """
    {colony.ants.size} ants: {census.resting} resting, {census.searching} searching, {census.carrying} carrying.
    {colony.hatched} have hatched and {colony.starved} have starved. The larder has {colony.larder} crumbs.
    The camp is at {colony.ground.camp.label()}.
    """
}
