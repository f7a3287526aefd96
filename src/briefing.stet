// When a scout tells its player that its party is starving, or has gone.
part of scout

// A new party is `gathering` from its first ant until the `lead` or `call` ends.
type Stage = absent | gathering | led

// What a player has been told of its party. This only decides what to say next. To learn whether
// there is a party, ask `Colony.has_party`.
type Briefing { stage: Stage = :absent, has_warned: Bool = false }

// An order's own report counts as telling the player.
fn Briefing.note(edit self, report: Report) {
  if report is :party_gathered(_) { @stage = :led }
  if report is :party_dismissed { self = Briefing {} }
}

// Call this at every tick, after the ants' steps. Returns what to tell the player, if anything.
pub fn Scout.review_party(edit self, colony: Colony) -> Report? {
  // **A starving party's scout is warned once.** Only the order that's gathering it delays that.
  claim (result is some(:party_starving(_)))
    == (@briefing.has_warned and not old @briefing.has_warned)
  claim if colony.first_deaths.get(@name) is some(ticks) {
    @briefing.has_warned
      == (old @briefing.has_warned
        or (ticks <= 120 and (old @briefing.stage is :led or @task is not :recruit(_, _))))
  }

  first_death = colony.first_deaths.get(@name) else {
    if replace(edit @briefing, Briefing {}).stage is :absent { return none }
    return if colony.bereaved.has(@name) { :party_starved } else { :party_broken_up }
  }

  is_gathering = @briefing.stage is not :led and @task is :recruit(_, _)
  warns_now = not is_gathering and not @briefing.has_warned and first_death <= hunger_warning_ticks
  @briefing = Briefing {
    stage: if is_gathering { :gathering } else { :led },
    has_warned: @briefing.has_warned or warns_now,
  }

  if warns_now { :party_starving(first_death) } else { none }
}
